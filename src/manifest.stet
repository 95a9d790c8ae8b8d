// How a selection is shown: its numbered frames, and its gaps.
import json { Json }
import ./periods { Period }
import ./shots { Score, Shot }

// Frames and intervals both count from 1. A gap takes no frame number, since video tools stop at
// the first one that's missing.
data NumberedFrame {
  number: Int,
  interval: Int,
  taken_at: Moment,
  brightness: Score,
  clarity: Score,
}

data Gap { interval: Int, from: Moment, to: Moment }

pub data Manifest { cost: Int, frames: List<NumberedFrame>, gaps: List<Gap> }
pub Manifest is Json

pub fn Manifest.new(period: Period, shots: [Shot], gaps: [Int], cost: Int) -> Manifest {
  frames = List.filled_by(shots.size, i => {
    Shot { taken_at, brightness, clarity } = shots[i]
    interval = period.interval_of(taken_at) + 1
    NumberedFrame { number: i + 1, interval, taken_at, brightness, clarity }
  })

  Manifest {
    cost,
    frames,
    gaps: gaps.map(i => Gap {
      interval: i + 1,
      from: period.start_of(i),
      to: period.start_of(i + 1),
    }),
  }
}
