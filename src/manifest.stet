// How a selection is shown: its numbered frames, and its gaps.
import json { Json }
import ./periods { Period }
import ./shots { Score, Shot }

// Frames and intervals both count from 1. A gap takes no frame number, since video tools stop at
// the first one that's missing.
data NumberedFrame {
  number: Int,
  interval: Int,
  taken_at: Moment,
  brightness: Score,
  clarity: Score,
}

data Gap { interval: Int, from: Moment, to: Moment }

pub data Manifest { cost: Int, frames: List<NumberedFrame>, gaps: List<Gap> }
pub Manifest is Json

pub fn Manifest.new(period: Period, shots: [Shot], gaps: [Int], cost: Int) -> Manifest {
  claim result.cost == cost and result.frames.size == shots.size and result.gaps.size == gaps.size

  // The frames are numbered in order, and each is shown in the interval that it was taken in.
  claim every i, frame in result.frames {
    frame.number == i + 1
      and (frame.taken_at, frame.brightness, frame.clarity)
        == (shots[i].taken_at, shots[i].brightness, shots[i].clarity)
      and frame.interval == period.interval_of(frame.taken_at) + 1
  }

  // Each gap is shown with its own interval's edges.
  claim every i, gap in result.gaps {
    gap.interval == gaps[i] + 1
      and gap.from == period.start_of(gap.interval - 1)
      and gap.to == period.end_of(gap.interval - 1)
  }

  frames = List.filled_by(shots.size, i => {
    Shot { taken_at, brightness, clarity, .. } = shots[i]
    interval = period.interval_of(taken_at) + 1
    NumberedFrame { number: i + 1, interval, taken_at, brightness, clarity }
  })

  Manifest {
    cost,
    frames,
    gaps: gaps.map(i => Gap { interval: i + 1, from: period.start_of(i), to: period.end_of(i) }),
  }
}
