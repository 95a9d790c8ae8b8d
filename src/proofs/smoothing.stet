part of smoothing

// Along a path, each arrival's cost is the sum of the jumps so far.
proof fn path_adds_up(path: [Arrival], shots: [Shot], at: Int) {
  require 0 <= at < path.size, is_layer_of(shots, path), path[0].cost == 0
  require every i in 1..path.size { leads_to(path[i - 1], path[i]) }
  claim path[at].cost == total_cost(shots[..at + 1])
  decreases at

  if at > 0 { path_adds_up(path, shots, at - 1) }
}

// Wherever another sequence has got to, it has paid at least as much as the arrival at that shot.
proof fn no_sequence_is_cheaper(
  groups: [List<Shot>],
  layers: [List<Arrival>],
  other: [Shot],
  at: Int,
) {
  require 0 <= at < groups.size, layers.size == groups.size, has_one_from_each(other, groups)
  require every i in 0..layers.size { is_layer_of(groups[i], layers[i]) }
  require every first in layers[0] { first.cost == 0 }
  require every i in 1..layers.size { follows(layers[i - 1], layers[i]) }
  claim any arrival in layers[at] {
    arrival.shot == other[at] and arrival.cost <= total_cost(other[..at + 1])
  }

  decreases at

  prove is_layer_of(groups[at], layers[at]) and groups[at].has(other[at])

  if at > 0 { no_sequence_is_cheaper(groups, layers, other, at - 1) }
}

// The cheapest way from a shortlist is the cheapest from the whole layer.
proof fn shortlist_has_the_best(
  previous: [Arrival],
  sorted: [Arrival],
  kept: [Arrival],
  arrival: Arrival,
) {
  require is_permutation(previous, sorted), is_shortlist(kept, sorted, arrival.shot.brightness)
  require is_cheapest_from(kept, arrival)
  claim is_cheapest_from(previous, arrival)
}
