// Turns a selection into a film, which is the frames that are numbered and downloaded.
import error
import ./selection { Plan, Selection }
import ./shots { Shot }

pub fn film_of(plan: Plan, chosen: Selection) -> List<Shot> {
  require chosen.occupied.size == chosen.shots.size and chosen.occupied.is_sorted()
  claim fails == (plan.fills_gaps and chosen.shots.is_empty())
  claim if succeeds { is_film_of(result, plan, chosen) }

  if not plan.fills_gaps { return chosen.shots }
  if chosen.shots.is_empty() {
    fail error.conflict(
      "every interval is a gap, so there's nothing to hold",
      code: "no_usable_frame",
    )
  }

  List.filled_by(plan.period.intervals, interval => {
    selected_so_far = chosen.occupied.partition_point(other => other <= interval)
    chosen.shots[if selected_so_far == 0 { 0 } else { selected_so_far - 1 }]
  })
}

// Filled, a film has a frame for each interval. Otherwise it's just the selected ones.
pub spec fn is_film_of(film: [Shot], plan: Plan, chosen: Selection) -> Bool {
  if not plan.fills_gaps { return film == chosen.shots }
  film.size == plan.period.intervals and every interval, shown in film {
    any at, shot in chosen.shots { shown == shot and is_shown_in(interval, at, chosen.occupied) }
  }
}

// A selected frame is shown from its own interval until the next selected frame's. The first is
// also shown before its own.
spec fn is_shown_in(interval: Int, at: Int, occupied: [Int]) -> Bool {
  0 <= at < occupied.size
    and (at == 0 or occupied[at] <= interval)
    and (at == occupied.size - 1 or interval < occupied[at + 1])
}

// What an editor relies on, whichever frames are held.
pub proof fn a_filled_film_is_sound(plan: Plan, archive: [Shot], film: [Shot]) {
  require plan.fills_gaps, is_film_of(film, plan, plan.select(archive))

  spec chosen = plan.select(archive)

  // It has the length that was asked for, and shows all of the selected pictures and no others.
  claim film.size == plan.period.intervals
  claim (every shot in film { chosen.shots.has(shot) })
    and every shot in chosen.shots { film.has(shot) }

  // It never steps back in time.
  claim every i in 1..film.size { film[i - 1].taken_at <= film[i].taken_at }

  // Just where a gap is reported, its picture is from another interval.
  claim every i, shot in film { chosen.gaps.has(i) == not plan.is_eligible(shot, i) }

  holding_keeps_the_order(plan, chosen, film)
}

proof fn holding_keeps_the_order(plan: Plan, chosen: Selection, film: [Shot]) {
  require plan.fills_gaps, is_film_of(film, plan, chosen), chosen.occupied.size == chosen.shots.size
  require every interval in chosen.occupied { 0 <= interval < film.size }
  require every i in 1..chosen.shots.size { chosen.occupied[i - 1] < chosen.occupied[i] }
  require every i in 1..chosen.shots.size {
    chosen.shots[i - 1].taken_at < chosen.shots[i].taken_at
  }

  claim every at, interval in chosen.occupied { film[interval] == chosen.shots[at] }
  claim every i in 1..film.size { film[i - 1].taken_at <= film[i].taken_at }
}
