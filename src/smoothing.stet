// Chooses one shot from each group, so that the jumps between them cost as little as possible.
//
// This is a shortest path through the groups. A forward pass finds the cheapest way to reach each
// shot, and a backward pass retraces the best of those that reach the last group.
part proofs/smoothing

import ./shots { MinuteOfDay, Score, Shot, brightness_jump, jump_cost, max_score, time_jump }

// The sum of the jumps between neighbors.
pub spec fn total_cost(sequence: [Shot]) -> Int {
  if sequence.size < 2 { return 0 }
  last = sequence.size - 1
  total_cost(sequence[..last]) + jump_cost(sequence[last - 1], sequence[last])
}

pub spec fn has_one_from_each(sequence: [Shot], groups: [List<Shot>]) -> Bool {
  sequence.size == groups.size and every i in 0..groups.size { groups[i].has(sequence[i]) }
}

pub data Choice { shots: List<Shot>, cost: Int }

pub fn smoothest(groups: [List<Shot>]) -> Choice {
  require every group in groups { group.size > 0 }
  claim has_one_from_each(result.shots, groups)
  claim result.cost == total_cost(result.shots)
  claim every other: List<Shot> {
    if has_one_from_each(other, groups) { result.cost <= total_cost(other) }
  }

  if groups.is_empty() { return Choice { shots: [], cost: 0 } }
  layers = reach_all(groups)
  path = retrace(layers)
  shots = path.map(arrival => arrival.shot)
  cost = path[path.size - 1].cost
  proof path_adds_up(path, shots, path.size - 1)
  prove every other: List<Shot> {
    if has_one_from_each(other, groups) { cost <= total_cost(other) }
  } by {
    no_sequence_is_cheaper(groups, layers, other, groups.size - 1)
  }

  Choice { shots, cost }
}

// A shot, with the lowest cost of any sequence that ends at it. `minute` keeps a division out of
// the inner loop.
data Arrival { shot: Shot, cost: Int, minute: MinuteOfDay } where minute == shot.minute_of_day()

fn Arrival.new(shot: Shot, cost: Int) -> Arrival {
  Arrival { shot, cost, minute: shot.minute_of_day() }
}

fn Arrival.cost_to(self, next: Shot) -> Int {
  claim result == @cost + jump_cost(@shot, next)

  @cost_to_brightness(next.brightness) + time_jump(@minute, next.minute_of_day())
}

fn Arrival.cost_to_brightness(self, brightness: Score) -> Int {
  @cost + brightness_jump(@shot.brightness, brightness)
}

spec fn leads_to(before: Arrival, after: Arrival) -> Bool {
  after.cost == before.cost + jump_cost(before.shot, after.shot)
}

spec fn is_cheapest_from(previous: [Arrival], arrival: Arrival) -> Bool {
  (any before in previous { leads_to(before, arrival) }) and every before in previous {
    arrival.cost <= before.cost + jump_cost(before.shot, arrival.shot)
  }
}

spec fn is_layer_of(group: [Shot], layer: [Arrival]) -> Bool {
  layer.size == group.size and every i in 0..group.size { layer[i].shot == group[i] }
}

spec fn follows(previous: [Arrival], layer: [Arrival]) -> Bool {
  every arrival in layer { is_cheapest_from(previous, arrival) }
}

// Returns a layer of arrivals for each group.
fn reach_all(groups: [List<Shot>]) -> List<List<Arrival>> {
  proved require groups.size > 0, every group in groups { group.size > 0 }
  claim result.size == groups.size
  claim every i in 0..result.size { is_layer_of(groups[i], result[i]) }
  claim every first in result[0] { first.cost == 0 }
  claim every i in 1..result.size { follows(result[i - 1], result[i]) }

  var layers: List<List<Arrival>> = [groups[0].map(shot => Arrival(shot, 0))]
  for at in 1..groups.size {
    invariant layers.size == at

    layers.push(reach(layers[at - 1], groups[at]))
  }

  layers
}

// Comparing every pair of shots would take minutes when an interval is months long. So each shot
// is compared only with a shortlist for its brightness, which has at most 1,440 arrivals.
fn reach(previous: [Arrival], group: [Shot]) -> List<Arrival> {
  proved require previous.size > 0
  claim is_layer_of(group, result) and follows(previous, result)

  by_minute = previous.sorted_by(arrival => arrival.minute)
  var shortlists = List.filled(max_score + 1, List<Arrival>()), layer = List<Arrival>()
  for shot in group {
    invariant every level in 0..=max_score {
      shortlists[level].size == 0 or is_shortlist(shortlists[level], by_minute, level)
    }

    if shortlists[shot.brightness].is_empty() {
      shortlists[shot.brightness] = shortlist(by_minute, shot.brightness)
    }

    best = best_before(shortlists[shot.brightness], shot)
    arrival = Arrival(shot, best.cost_to(shot))
    proof shortlist_has_the_best(previous, by_minute, shortlists[shot.brightness], arrival)
    layer.push(arrival)
  }

  layer
}

// Whether `a` is as good a way as `b` to reach any shot of that brightness.
spec fn stands_in_for(a: Arrival, b: Arrival, brightness: Score) -> Bool {
  a.minute == b.minute
    and a.cost + brightness_jump(a.shot.brightness, brightness)
      <= b.cost + brightness_jump(b.shot.brightness, brightness)
}

spec fn is_shortlist(kept: [Arrival], all: [Arrival], brightness: Score) -> Bool {
  (every a in kept { all.has(a) }) and every b in all {
    any a in kept { stands_in_for(a, b, brightness) }
  }
}

// Of each run of arrivals that share a minute, keeps the best way to reach that brightness.
fn shortlist(by_minute: [Arrival], brightness: Score) -> List<Arrival> {
  claim is_shortlist(result, by_minute, brightness)
  claim if by_minute.size > 0 { result.size > 0 }

  var kept = List<Arrival>()
  for arrival in by_minute {
    last = kept.size - 1
    if kept.is_empty() or kept[last].minute != arrival.minute {
      kept.push(arrival)
    } else if arrival.cost_to_brightness(brightness) < kept[last].cost_to_brightness(brightness) {
      kept[last] = arrival
    }
  }

  kept
}

fn best_before(previous: [Arrival], shot: Shot) -> Arrival {
  proved require previous.size > 0
  claim previous.has(result)
  claim every other in previous {
    result.cost + jump_cost(result.shot, shot) <= other.cost + jump_cost(other.shot, shot)
  }

  previous.min_by(arrival => arrival.cost_to(shot)) else panic("a layer isn't empty")
}

// Returns one arrival from each layer, ending with the cheapest of the last.
fn retrace(layers: [List<Arrival>]) -> List<Arrival> {
  proved require layers.size > 0, every layer in layers { layer.size > 0 }
  proved require every i in 1..layers.size { follows(layers[i - 1], layers[i]) }
  claim result.size == layers.size
  claim every i in 0..result.size { layers[i].has(result[i]) }
  claim every i in 1..result.size { leads_to(result[i - 1], result[i]) }
  claim every other in layers[layers.size - 1] { result[result.size - 1].cost <= other.cost }

  last = layers.size - 1
  end = layers[last].min_by(arrival => arrival.cost) else panic("a layer isn't empty")
  var path = List.filled(layers.size, end)
  for at in reverse 0..last {
    invariant every i in at..path.size { layers[i].has(path[i]) }
    invariant every i in at + 1..path.size { leads_to(path[i - 1], path[i]) }

    prove is_cheapest_from(layers[at], path[at + 1])
    path[at] = best_before(layers[at], path[at + 1].shot)
  }

  path
}
