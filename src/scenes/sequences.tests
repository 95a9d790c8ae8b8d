// Previewing, saving, downloading and deleting sequences.
import json
import server/scenarios { Reply, anonymous, power_loss, start, wait }
import ../main
import ../samples {
  beside_bright, bright, broken, filled_frames, first_noon, foggy, four_days, fourth_day, january_3,
  midday_frames, shot, three_noons, two_days,
}
import ../shots { Shot }
import ./helpers {
  Film, archived, camera_with, editor, expect_downloads, filled_film, four_day_film, frames_in, gap,
  gaps_in, new_camera, of_each_frame, partner, picture_of, three_day_film, token_settings,
  two_day_film, upload, upload_path, with_archive, with_server,
}

with scenarios

// ## Previews

test "a preview numbers the smoothest frames, and reports a foggy day as a gap" {
  with_server(() => {
    _ = camera_with("gullfoss", four_days)
    _ = camera_with("gullfoss-2", [shot("2026-01-02T12:00", 50)])
    preview = four_day_film.preview()
    expect preview.int_at("cost") == 35 and preview.int_at("frames.size") == 3
    expect preview.json_at("frames.1")
      == `{"number":2,"interval":3,"taken_at":"2026-01-03T12:05:00.000Z","brightness":52,`
        + `"clarity":80,"held":false}`
    expect preview.json_at("gaps")
      == `[{"interval":2,"from":"2026-01-02T00:00:00.000Z","to":"2026-01-03T00:00:00.000Z"}]`

    expect Film { ..four_day_film, min_clarity: 20 }.preview().int_at("gaps.size") == 0
    narrow = Film { ..four_day_film, min_brightness: 51, max_brightness: 52 }
    expect narrow.preview().int_at("gaps.size") == 3
  })
}

test "a preview needs an editor, a camera, a period and a count" {
  with_server(() => {
    expect four_day_film.preview().status() == 404
    _ = new_camera("gullfoss")
    expect four_day_film.preview(partner()).status() == 403
    for film in [
      Film { ..four_day_film, to: four_day_film.from },
      Film { ..four_day_film, frame_count: 0 },
      Film { ..four_day_film, frame_count: 10_001 },
      Film { ..four_day_film, min_brightness: 91 },
    ] {
      expect film.preview().status() == 400
    }
  })
}

test "a preview refuses a misspelled limit" {
  with_archive(two_days, now: january_3, _ => {
    refusal = Film { ..two_day_film, mistake: ("min_clarty", "99") }.preview()
    expect refusal.status() == 400 and refusal.text_at("error") == "unknown_name"
    expect refusal.text_at("field") == "min_clarty"

    clearest = Film { ..two_day_film, min_clarity: 99 }.preview()
    expect frames_in(clearest) == [broken] and clearest.int_at("gaps.0.interval") == 1
  })
}

test "a preview knows the same names as a save, and refuses any other in the same words" {
  known: List<(Text, Text)> = [
    ("from", "2026-01-01T00:00:00Z"),
    ("to", "2026-01-03T00:00:00Z"),
    ("frame_count", "2"),
    ("min_brightness", "0"),
    ("max_brightness", "100"),
    ("min_clarity", "0"),
    ("daily_from", "12:00"),
    ("daily_to", "14:00"),
    ("fill_gaps", "false"),
  ]

  with_archive(two_days, now: january_3, _ => {
    for i, (name, value) in known {
      // Each name is tried as it is, without each of its letters, and with more or other ones.
      var spellings = List.filled_by(name.size, cut => "{name[..cut]}{name[cut + 1..]}")
      spellings.extend([name, name.upper_ascii(), "{name}s", "{name}[]", " {name}", "{name}é", ""])
      for spelling in spellings {
        var fields = copy known, body = json.object().put("title", "T").put("camera", "gullfoss")
        fields[i] = (spelling, value)
        for (key, text) in fields {
          body = if text.to_int() is some(number) {
            body.put(key, number)
          } else {
            body.put(key, text)
          }
        }

        query = fields.map(((key, text)) => "{key.percent_encode()}={text}").join("&")
        preview = editor().get("/cameras/gullfoss/preview?{query}")
        if spelling == name {
          expect preview.status() == 200
        } else {
          expect preview.status() == 400 and preview.text_at("error") == "unknown_name"
          expect preview.body == editor().post("/sequences", body.finish()).body
        }
      }
    }
  })
}

// ## Saved sequences

test "a partner downloads what was saved, even after better frames and a power cut" {
  with_server(() => {
    camera = camera_with("gullfoss", four_days)
    (preview, id) = (four_day_film.preview(), four_day_film.saved_id())
    expect upload(camera, shot("2026-01-02T12:01", 51)).status() == 201
    power_loss()
    start([])

    saved = partner().get("/sequences/{id}")
    for field in ["cost", "frames", "gaps"] {
      expect saved.json_at(field) == preview.json_at(field)
    }

    expect saved.int_at("selected_count") == 3 and saved.int_at("gap_count") == 1
    expect partner().get("/sequences").text_at("items.0.id") == id
    expect_downloads(id, [first_noon, beside_bright, fourth_day])
  })
}

test "a sequence is saved with the limits that the editor asked for" {
  // Each limit, alone, gives other frames than the defaults do.
  cases: List<(Film, Text, List<Shot>, Int)> = [
    (Film { ..four_day_film, min_brightness: 53 }, "min_brightness", [bright, fourth_day], 275),
    (
      Film { ..four_day_film, max_brightness: 52 },
      "max_brightness",
      [first_noon, beside_bright],
      25,
    ),
    (
      Film { ..four_day_film, min_clarity: 20 },
      "min_clarity",
      [first_noon, foggy, beside_bright, fourth_day],
      35,
    ),
    (Film { ..four_day_film, min_clarity: 100 }, "min_clarity", [], 0),
  ]

  with_server(() => {
    _ = camera_with("gullfoss", four_days)
    for (film, limit, expected, cost) in cases {
      id = film.saved_id()
      expect_downloads(id, expected)

      (saved, preview) = (partner().get("/sequences/{id}"), film.preview())
      expect saved.int_at(limit) == json.parse(film.body()).at(limit).int()
      expect saved.int_at("cost") == cost
      expect saved.int_at("gap_count") == 4 - expected.size
      for field in ["cost", "frames", "gaps"] {
        expect saved.json_at(field) == preview.json_at(field)
      }
    }
  })
}

test "the limits on brightness may meet but not cross, and an empty period is refused first" {
  crossed = Film { ..three_day_film, min_brightness: 51, max_brightness: 50 }
  cases: List<(Film, Text)> = [
    (crossed, "empty_limits"),
    (Film { ..crossed, to: crossed.from }, "empty_period"),
  ]
  with_archive(three_noons, _ => {
    for (film, code) in cases {
      for reply in [film.preview(), film.save()] {
        expect reply.status() == 400 and reply.text_at("error") == code
      }
    }

    saved = Film { ..crossed, min_brightness: 50 }.save()
    expect saved.status() == 201 and saved.int_at("selected_count") == 3
  })
}

test "only an editor saves or deletes a sequence, and a stranger or a camera sees none" {
  with_server(() => {
    camera = camera_with("gullfoss", four_days)
    path = "/sequences/{four_day_film.saved_id()}"
    expect four_day_film.save(partner()).status() == 403
    expect partner().delete(path).status() == 403
    for caller in [anonymous(), camera] {
      for hidden in ["/sequences", path, "{path}/frames/1"] {
        expect caller.get(hidden).status() == 401
      }
    }

    expect editor().delete(path).status() == 204 and editor().delete(path).status() == 404
    expect partner().get(path).status() == 404 and partner().get("{path}/frames/1").status() == 404
  })
}

test "a period that ends after the year 9999 in UTC is refused" {
  with_server(() => {
    _ = new_camera("gullfoss")
    expect Film { ..four_day_film, to: "9999-12-31T23:59:59-05:00" }.save().status() == 400
  })
}

test "each route accepts a time just when it can be sent back as RFC 3339" {
  // The first of each pair is just within the years 0 to 9999, and the second just outside.
  edges: List<Text> = [
    "0000-01-01T00:01:00+00:01", "0000-01-01T00:00:59.999999+00:01",
    "9999-12-31T23:58:59.999999-00:01", "9999-12-31T23:59:00-00:01",
  ]

  with_server(() => {
    (camera, noon) = (new_camera("gullfoss"), shot("2026-01-01T12:00", 50))
    for i, edge in edges {
      (is_early, is_valid) = (i < 2, i % 2 == 0)
      film = if is_early {
        Film { ..four_day_film, from: edge }
      } else {
        Film { ..four_day_film, to: edge }
      }

      var replies: List<Reply> = [film.save(), film.preview()]
      if is_early {
        path = upload_path(noon).replace("{noon.taken_at}", edge.percent_encode())
        replies.push(camera.call_with_bytes("POST", path, picture_of(noon)))
      }

      accepted: List<Int> = [201, 200, 201]
      for at, reply in replies {
        expect reply.status() == if is_valid { accepted[at] } else { 400 }
      }
    }

    listed = partner().get("/sequences")
    expect listed.text_at("items.0.from") == "0000-01-01T00:00:00.000Z"
    expect listed.text_at("items.1.to") == "9999-12-31T23:59:59.999999Z"
  })
}

// The build from before daily hours wrote this, and only its padding has been cut. It has the seven
// frames, and a sequence of four from their three days.
const old_archive = embed "../../test/old_archive/"

test "a sequence from before daily hours keeps its pictures and numbers" {
  scenarios.run(main.main, autostart: false, settings: token_settings, () => {
    for (name, bytes) in old_archive { scenarios.write_file("data/{name}", bytes) }
    id = "066492d0e9a5c01bd906a7bbb3dc2378"
    for _ in 0..2 {
      start([])
      saved = partner().get("/sequences/{id}")
      expect frames_in(saved) == midday_frames
        and of_each_frame(saved, "held") == "false false false"
      expect gaps_in(saved) == [gap(2, "01T18:00", "02T12:00")]
      expect saved.int_at("film_length") == 3 and saved.json_at("fill_gaps") == "false"
      expect saved.json_at("daily_from") == "null" and saved.json_at("daily_to") == "null"
      expect_downloads(id, midday_frames)

      expect_downloads(filled_film.saved_id(), filled_frames)
      power_loss()
    }
  })
}

// ## Failures

test "whatever fails, what was acknowledged is kept, and a retry saves nothing twice" {
  set_time_limit(5m)
  with_server(() => {
    camera = camera_with("gullfoss", [first_noon])
    retrying = editor().with_header("idempotency-key", "film")
    (uploaded, saved) = simulate(() => (upload(camera, fourth_day), four_day_film.save(retrying)))

    wait(1m)  // An upload whose connection was cut may still be on its way to the disk.
    was_stored = archived("gullfoss").has(fourth_day)
    if uploaded.end is :status(201) { expect was_stored }
    id = four_day_film.save(retrying).text_at("id")
    if saved.end is :status(201) { expect saved.text_at("id") == id }
    expect upload(camera, fourth_day).status() == if was_stored { 200 } else { 201 }

    power_loss()
    start([])
    expect partner().get("/sequences").int_at("items.size") == 1

    // An upload that was stored but not acknowledged may have come before or after the selection.
    selected = partner().get("/sequences/{id}").int_at("selected_count")
    if uploaded.end is :status(201) { expect selected == 2 }
    if not was_stored { expect selected == 1 }
    both = [first_noon, fourth_day]
    expect_downloads(id, both[..if selected == 2 { 2 } else { 1 }])
  })
}
