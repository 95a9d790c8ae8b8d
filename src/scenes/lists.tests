// The lists of cameras, frames and sequences, and their cursors.
import random
import server/scenarios { power_loss, start }
import ../samples { at, first_noon, second_noon, shot, third_noon, three_noons }
import ../shots { Shot }
import ./helpers {
  camera_with, editor, erase, new_camera, partner, picture_of, shots_listed, three_day_film, upload,
  with_archive, with_server,
}

with scenarios

const frame_list = "/cameras/gullfoss/frames"

// ## Pages

test "frames outlast a power cut, and are listed by camera in order of time" {
  with_server(() => {
    camera = new_camera("gullfoss")
    for day in [3, 1, 4, 2] {
      expect upload(camera, shot("2027-02-0{day}T12:00", day)).status() == 201
    }

    expect upload(new_camera("gullfoss-2"), shot("2027-02-02T13:00", 99)).status() == 201

    power_loss()
    start([])
    path = "/cameras/gullfoss/frames?from=2027-02-02T12:00:00Z&to=2027-02-04T12:00:00Z&limit=1"
    first = editor().get(path)
    expect first.int_at("items.0.brightness") == 2
    second = editor().get("{path}&cursor={first.text_at("next")}")
    expect second.int_at("items.0.brightness") == 3 and second.json_at("next") == "null"

    picture = editor().get("/cameras/gullfoss/frames/2027-02-03T12:00:00Z")
    expect picture.bytes() == picture_of(shot("2027-02-03T12:00", 3))
    expect picture.header("content-type") == "image/jpeg"
  })
}

test "a page has 100 items, unless its limit is another from 1 to 1,000" {
  archive = List.filled_by(101, i => Shot { ..first_noon, taken_at: first_noon.taken_at + 1m * i })
  with_archive(archive, _ => {
    (usual, largest) = (editor().get(frame_list), editor().get("{frame_list}?limit=1000"))
    expect shots_listed(usual) == archive[..100] and usual.json_at("next") != "null"
    expect shots_listed(largest) == archive and largest.json_at("next") == "null"
    for list in [frame_list, "/cameras", "/sequences"] {
      for limit in [0, 1_001] { expect editor().get("{list}?limit={limit}").status() == 400 }
    }
  })
}

test "a list refuses an unknown camera before its cursor, and a doubled name but no unknown one" {
  with_archive(three_noons, _ => {
    expect editor().get("/cameras/dettifoss/frames?cursor=zz").status() == 404
    doubled = editor().get("{frame_list}?cursor=zz&cursor=zz")
    expect doubled.status() == 400 and doubled.text_at("error") == "bad_request"
    expect shots_listed(editor().get("{frame_list}?colour=red")) == three_noons
  })
}

// ## Cursors

fn expect_bad_cursor(list: Str, cursor: Str) {
  refusal = editor().get("{list}?cursor={cursor}")
  expect refusal.status() == 400 and refusal.text_at("error") == "bad_cursor"
}

test "a real cursor outlasts a restart and its item, and a bad one is refused" {
  with_archive(three_noons, _ => {
    first = editor().get("{frame_list}?limit=2")
    expect shots_listed(first) == [first_noon, second_noon]
    cursor = first.text_at("next")
    for is_erased in [false, true] {
      if is_erased {
        erase(second_noon)
        start([])
      }

      second = editor().get("{frame_list}?limit=2&cursor={cursor}")
      expect shots_listed(second) == [third_noon] and second.json_at("next") == "null"
    }

    expect shots_listed(editor().get("{frame_list}?limit=2&cursor=")) == [first_noon, third_noon]
    expect shots_listed(
      editor().get("{frame_list}?from={third_noon.taken_at + 1s}&cursor={cursor}")
    ).is_empty()
    for list in [frame_list, "/cameras", "/sequences"] {
      for bad in ["zz", "null"] { expect_bad_cursor(list, bad) }
    }

    expect_bad_cursor(frame_list, cursor[..cursor.size - 1])
  })
}

// Returns the field of each item in the list, read one to a page, and the cursors that led to them.
fn read_in_pages(list: Str, field: Str, filter: Str = "") -> (List<Text>, List<Text>) {
  var values = List<Text>(), cursors = List<Text>()
  loop {
    page = editor().get("{list}?limit=1&cursor={cursors.last() else ""}{filter}")
    expect page.int_at("items.size") == 1 and not values.has(page.text_at("items.0.{field}"))
    values.push(page.text_at("items.0.{field}"))
    if page.json_at("next") == "null" { return (values, cursors) }
    cursors.push(page.text_at("next"))
  }
}

test "each list gives each item once, and takes no cursor but its own" (seed: u64) {
  var rng = random.new(seed)

  // Some ids begin with others, and the times are from either side of 1970.
  ids: List<Text> = ["-", "gullfoss", "gullfoss-2", "null", "z", "zz"]
  start_time = [at("0000-01-01T00:00"), Moment.epoch() - 2us, first_noon.taken_at][rng.below(3)]
  archive = List.filled_by(4, i => Shot { ..first_noon, taken_at: start_time + 1us * i })
  with_archive(archive, _ => {
    for id in ids.filter(id => id != "gullfoss") { _ = camera_with(id, archive[..2]) }
    films = List.filled_by(3, _ => three_day_film.saved_id())
    times = archive.map(frame => "{frame.taken_at}")
    lists: List<(Text, Text, List<Text>)> = [
      ("/cameras", "id", ids),
      ("/sequences", "id", films),
      (frame_list, "taken_at", times),
      ("/cameras/gullfoss-2/frames", "taken_at", copy times[..2]),
    ]

    expect read_in_pages(frame_list, "taken_at", "&from={times[1]}&to={times[3]}").0 == times[1..3]
    for (list, field, expected) in lists {
      (values, cursors) = read_in_pages(list, field)
      expect values == expected

      real = cursors[rng.below(cursors.size)]
      for (other, _, _) in lists {
        if other != list { expect_bad_cursor(other, real) }
      }

      place = rng.below(real.size)
      (head, rest) = (real[..place], real[place + 1..])
      extra = ["0", "f", ".", "-", "%20", "%00", "%C3%A9"][rng.below(7)]
      mangled: List<Text> = [
        "{head}{rest}",
        "{head}{extra}{rest}",
        "{real}{extra}",
        "{extra}{real}",
      ]
      for bad in mangled + [copy head, copy rest, copy extra, real.upper_ascii(), copy values[0]] {
        if bad != "" and bad != real { expect_bad_cursor(list, bad) }
      }
    }
  })
}

test "a cursor of sequences outlasts a restart, and the sequence that it follows" {
  with_archive([], _ => {
    ids = List.filled_by(2, _ => three_day_film.saved_id())
    cursor = partner().get("/sequences?limit=1").text_at("next")
    expect editor().delete("/sequences/{ids[0]}").status() == 204
    start([])
    expect partner().get("/sequences?cursor={cursor}").text_at("items.0.id") == ids[1]
  })
}
