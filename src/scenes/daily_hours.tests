// Films that are made from the same hours of each day.
import json
import server/scenarios
import ../samples {
  after_midnight, at_opening, before_midnight, clear_midday, first_midday, last_midday,
  midday_frames, seven_frames,
}
import ./helpers {
  Film, expect_summary, frames_in, gap, gaps_in, midday_film, of_each_frame, partner, with_archive,
}

with scenarios

test "only the daily hours count, and a gap that ends as they close says so" {
  with_archive(seven_frames, _ => {
    six = midday_film.preview_and_save()
    expect frames_in(six) == midday_frames and six.int_at("cost") == 210
    expect of_each_frame(six, "number") == "1 2 3" and of_each_frame(six, "interval") == "2 3 6"
    expect of_each_frame(six, "held") == "false false false"
    expect gaps_in(six) == [
      gap(1, "01T12:00", "01T13:00"),
      gap(4, "02T13:00", "02T14:00"),
      gap(5, "03T12:00", "03T13:00"),
    ]
  })
}

test "an interval may span a night, and a period may start and end within the hours" {
  with_archive(seven_frames, _ => {
    four = Film { ..midday_film, frame_count: 4 }.preview_and_save()
    expect frames_in(four) == [first_midday, clear_midday, last_midday]
      and four.int_at("cost") == 130
    expect gaps_in(four) == [gap(3, "02T13:00", "03T12:30")]

    (from, to) = ("2026-01-01T13:30:00Z", "2026-01-02T12:30:00Z")
    two = Film { ..midday_film, frame_count: 2, from, to }.preview_and_save()
    expect frames_in(two) == [clear_midday, at_opening] and two.int_at("cost") == 120
  })
}

test "the hours may run past midnight" {
  with_archive(seven_frames, _ => {
    six = Film { ..midday_film, daily_from: "23:00", daily_to: "01:00" }.preview_and_save()
    expect frames_in(six) == [before_midnight, after_midnight] and six.int_at("cost") == 80
    expect of_each_frame(six, "interval") == "4 5"
    expect gaps_in(six) == [
      gap(1, "01T00:00", "01T01:00"),
      gap(2, "01T23:00", "02T00:00"),
      gap(3, "02T00:00", "02T01:00"),
      gap(6, "03T23:00", "04T00:00"),
    ]
  })
}

test "hours need two well-formed times that differ, and some of the period" {
  cases: List<(Text?, Text?, Text)> = [
    ("12:00", none, "bad_hours"),
    (none, "14:00", "bad_hours"),
    ("12:00", "12:00", "bad_hours"),
    ("12:00", "24:00", "bad_request"),
    ("9:00", "14:00", "bad_request"),
    ("", "", "bad_request"),
  ]

  with_archive(seven_frames, _ => {
    var films = cases.map(
      ((daily_from, daily_to, code)) => (
        Film { ..midday_film, daily_from: some(daily_from), daily_to: some(daily_to) },
        code,
      )
    )
    night = Film { ..midday_film, from: "2026-01-01T14:00:00Z", to: "2026-01-02T12:00:00Z" }
    films.push((night, "empty_period"))
    for (film, code) in films {
      for reply in [film.preview(), film.save()] {
        expect reply.status() == 400 and reply.text_at("error") == code
      }
    }

    expect partner().get("/sequences").int_at("items.size") == 0
  })
}

test "a sequence is summed up with its hours, or with nulls" {
  (daily_from, daily_to): (Text?, Text?) = each(("23:05", "01:00"), (none, none))
  with_archive(seven_frames, _ => {
    _ = expect_summary(
      Film { ..midday_film, daily_from: some(daily_from), daily_to: some(daily_to) },
      [("daily_from", json.encode(daily_from)), ("daily_to", json.encode(daily_to))],
    )
  })
}
