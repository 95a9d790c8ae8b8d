// Films whose gaps hold a neighbor's picture.
import tasks
import server/scenarios { wait }
import ../samples {
  after_midnight, at_opening, before_midnight, clear_midday, filled_frames, first_midday, january_3,
  last_midday, midday_frames, refilled_frames, seven_frames, two_days,
}
import ../shots { Shot }
import ./helpers {
  Film, archived, editor, expect_downloads, expect_summary, filled_film, frames_in, gaps_in,
  midday_film, of_each_frame, partner, skip_days, strike, strike_path, struck, three_day_film,
  two_day_film, with_archive,
}

with scenarios

test "a filled film has a frame for each interval, and hides no gap" {
  with_archive(seven_frames, _ => {
    (filled, unfilled) = (filled_film.preview_and_save(), midday_film.preview())
    expect frames_in(filled) == filled_frames
    for field in ["number", "interval"] { expect of_each_frame(filled, field) == "1 2 3 4 5 6" }
    expect of_each_frame(filled, "held") == "true false false true true false"
    for field in ["cost", "gaps"] { expect filled.json_at(field) == unfilled.json_at(field) }
  })
}

test "after a restart, a film has as many frames to download as its summary says" {
  (fill_gaps, expected) = each((true, filled_frames), (false, midday_frames))
  with_archive(seven_frames, _ => {
    id = expect_summary(Film { ..midday_film, fill_gaps }, [
      ("fill_gaps", "{fill_gaps}"),
      ("selected_count", "3"),
      ("gap_count", "3"),
      ("film_length", "{expected.size}"),
    ])

    expect_downloads(id, expected)
  })
}

test "a filled film outlasts a strike and two years of thinning, and once deleted protects nothing" {
  with_archive(seven_frames, _ => {
    id = filled_film.saved_id()
    saved = partner().get("/sequences/{id}")
    strike(at_opening)
    preview = filled_film.preview()
    expect frames_in(preview) == refilled_frames and preview.int_at("cost") == 40
    expect of_each_frame(preview, "held") == "true false true true true false"

    wait(24h * 731, jumps: 200)
    kept: List<Shot> = [
      clear_midday,
      struck(at_opening),
      before_midnight,
      after_midnight,
      last_midday,
    ]
    expect archived("gullfoss") == [first_midday] + kept
    expect partner().get("/sequences/{id}").body == saved.body
    expect_downloads(id, filled_frames)

    expect editor().delete("/sequences/{id}").status() == 204
    skip_days(7)
    expect archived("gullfoss") == kept
  })
}

test "gaps are filled without hours too" {
  with_archive(seven_frames, _ => {
    four = Film { ..three_day_film, frame_count: 4, fill_gaps: true }.preview_and_save()
    expect frames_in(four) == [first_midday, first_midday, at_opening, last_midday]
      and four.int_at("cost") == 210
    expect of_each_frame(four, "held") == "false true false false"
  })
}

test "a film that's all gaps can't be filled" {
  with_archive(seven_frames, _ => {
    empty = Film { ..three_day_film, daily_from: "15:00", daily_to: "16:00" }
    expect frames_in(empty.preview()).is_empty() and gaps_in(empty.preview()).size == 3

    filled = Film { ..empty, fill_gaps: true }
    for reply in [filled.preview(), filled.save()] {
      expect reply.status() == 409 and reply.text_at("error") == "no_usable_frame"
    }

    expect partner().get("/sequences").int_at("items.size") == 0
  })
}

test "a retry of a filled save gets the first reply, even if no usable frame is left" {
  with_archive(seven_frames, _ => {
    retrying = editor().with_header("idempotency-key", "film")
    first = filled_film.save(retrying)
    for frame in seven_frames { strike(frame) }
    retry = filled_film.save(retrying)
    expect retry.status() == 201 and retry.body == first.body
    expect filled_film.save().text_at("error") == "no_usable_frame"
  })
}

test "fill_gaps is true or false" {
  with_archive(two_days, now: january_3, _ => {
    for value in ["", "1", "2", "yes", "off", "True", "maybe"] {
      film = Film { ..two_day_film, mistake: ("fill_gaps", value) }
      expect film.preview().status() == 400 and film.save().status() == 400
    }
  })
}

test "a filled save that races with a strike of its held frame is whole, or isn't saved" {
  with_archive(seven_frames, _ => {
    (saved, striking) = simulate(only: [], () => {
      tasks.all(() => filled_film.save(), () => editor().put(strike_path(at_opening), ""))
    })

    expect striking.status() == 204
    if saved.status() == 409 {
      expect saved.text_at("error") == "frame_struck"
      expect partner().get("/sequences").int_at("items.size") == 0
    } else {
      was_saved_first = saved.int_at("selected_count") == 3
      expect_downloads(
        saved.text_at("id"),
        if was_saved_first { filled_frames } else { refilled_frames },
      )
    }
  })
}
