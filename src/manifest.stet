// How a selection is shown: its numbered frames, and its gaps.
import json { Json }
import ./selection { Plan }
import ./shots { Score, Shot }

// Frames and intervals both count from 1. Unless it's filled, a gap takes no frame number, since
// video tools stop at the first one that's missing.
data NumberedFrame {
  number: Int,
  interval: Int,
  taken_at: Moment,
  brightness: Score,
  clarity: Score,
  held: Bool,
}

data Gap { interval: Int, from: Moment, to: Moment }

pub data Manifest { cost: Int, frames: List<NumberedFrame>, gaps: List<Gap> }
pub Manifest is Json

pub fn Manifest.new(plan: Plan, film: [Shot], gaps: [Int], cost: Int) -> Manifest {
  claim result.cost == cost and result.frames.size == film.size and result.gaps.size == gaps.size

  // The frames are numbered in order, and in a filled film each has its interval's number. A frame
  // is held just when it's shown in another interval than it was taken in.
  claim every i, frame in result.frames {
    frame.number == i + 1
      and (frame.taken_at, frame.brightness, frame.clarity)
        == (film[i].taken_at, film[i].brightness, film[i].clarity)
      and frame.held == (frame.interval != plan.period.interval_of(frame.taken_at) + 1)
      and if plan.fills_gaps { frame.interval == frame.number } else { not frame.held }
  }

  // Each gap is shown with its own interval's edges.
  claim every i, gap in result.gaps {
    gap.interval == gaps[i] + 1
      and gap.from == plan.period.start_of(gap.interval - 1)
      and gap.to == plan.period.end_of(gap.interval - 1)
  }

  period = plan.period
  frames = List.filled_by(film.size, i => {
    Shot { taken_at, brightness, clarity, .. } = film[i]
    (number, taken_in) = (i + 1, period.interval_of(taken_at) + 1)
    interval = if plan.fills_gaps { number } else { taken_in }
    NumberedFrame { number, interval, taken_at, brightness, clarity, held: interval != taken_in }
  })

  Manifest {
    cost,
    frames,
    gaps: gaps.map(i => Gap { interval: i + 1, from: period.start_of(i), to: period.end_of(i) }),
  }
}
