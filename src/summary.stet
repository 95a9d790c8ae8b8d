// How a saved sequence is shown: by its summary, or in full with its manifest.
import error
import format { Flat }
import json { Json }
import ./hours { ClockTime }
import ./manifest { Manifest }
import ./selection { Limits, Plan }
import ./state { Sequence, State }

pub data Summary {
  id: Text,
  title: Text,
  camera: Text,
  from: Moment,
  to: Moment,
  frame_count: Int,
  limits: Flat<Limits>,
  daily_from: ClockTime?,
  daily_to: ClockTime?,
  fill_gaps: Bool,
  selected_count: Int,
  gap_count: Int,
  film_length: Int,
  saved_at: Moment,
}

pub Summary is Json { writes_null = true }

pub fn Summary.new(id: Str, sequence: Sequence) -> Summary {
  Plan { period, limits, fills_gaps } = sequence.plan
  selected_count = period.intervals - sequence.gaps.size
  Summary {
    id,
    title: sequence.title,
    camera: sequence.camera,
    from: period.from,
    to: period.to,
    frame_count: period.intervals,
    limits: Flat(limits),
    daily_from: period.hours.map(hours => ClockTime { minute: hours.from }),
    daily_to: period.hours.map(hours => ClockTime { minute: hours.to }),
    fill_gaps: fills_gaps,
    selected_count,
    gap_count: sequence.gaps.size,
    film_length: if fills_gaps { period.intervals } else { selected_count },
    saved_at: sequence.saved_at,
  }
}

pub data SequenceView { summary: Flat<Summary>, manifest: Flat<Manifest> }
pub SequenceView is Json

pub fn SequenceView.new(state: State, id: Str) -> SequenceView {
  // The manifest has the sequence's own frames, period, gaps and cost.
  claim if succeeds {
    state.sequences.row(id) is some(saved)
      and any State.saved_film(_, read_id) returned film {
        read_id == id
          and result.manifest.value == Manifest(saved.plan, film, saved.gaps, saved.cost)
      }
  }

  sequence = error.found(state.sequences.get(id))
  SequenceView {
    summary: Flat(Summary(id, sequence)),
    manifest: Flat(Manifest(sequence.plan, state.saved_film(id), sequence.gaps, sequence.cost)),
  }
}
