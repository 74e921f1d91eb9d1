// Chooses a few aircraft whose routes meet, favouring those that have led to savings before.
import random { Rng }
import ./meeting { ever_meet, meet }
import ./route { Route }
import ./track_record { TrackRecord }

pub type GroupSize = Int where 2 <= it <= 8

pub data Candidate { route: Route, record: TrackRecord }

// A group lists positions among the candidates, each once. Each member after the first meets one
// that comes before it, so they're all linked.
pub spec fn is_linked(candidates: [Candidate], group: [Int]) -> Bool {
  (every member in group { 0 <= member < candidates.size }) and every at in 1..group.size {
    not group[..at].has(group[at]) and any earlier in group[..at] {
      ever_meet(candidates[earlier].route, candidates[group[at]].route)
    }
  }
}

spec fn meets_nobody(candidates: [Candidate], one: Int) -> Bool {
  require 0 <= one < candidates.size

  every other in 0..candidates.size {
    other == one or not ever_meet(candidates[one].route, candidates[other].route)
  }
}

// The group is smaller than `size` if no other candidate meets it.
pub fn choose(candidates: [Candidate], size: GroupSize, edit rng: Rng) -> List<Int>? {
  claim if result is some(group) { 2 <= group.size <= size and is_linked(candidates, group) }
  claim if result is none {
    every one in 0..candidates.size { meets_nobody(candidates, one) }
  }

  var untried = List.filled_by(candidates.size, index => index)
  while not untried.is_empty() {
    invariant every one in untried { 0 <= one < candidates.size }
    invariant every one in 0..candidates.size { untried.has(one) or meets_nobody(candidates, one) }

    first = draw(untried, one => candidates[one].record.overall.promise(), edit rng)
    group = grow(candidates, first, size, edit rng)
    if group.size >= 2 { return group }
    untried.retain(one => one != first)
  }

  none
}

fn grow(candidates: [Candidate], first: Int, size: GroupSize, edit rng: Rng) -> List<Int> {
  require 0 <= first < candidates.size
  claim 1 <= result.size <= size and is_linked(candidates, result)
  claim if result.size == 1 { meets_nobody(candidates, first) }

  var group: List<Int> = [first]
  while group.size < size {
    invariant 1 <= group.size <= size and group[0] == first and is_linked(candidates, group)

    neighbours = neighbours_of(candidates, group)
    if neighbours.is_empty() { break }
    group.push(draw(neighbours, one => promise_in(candidates, group, one), edit rng))
  }

  group
}

fn neighbours_of(candidates: [Candidate], group: [Int]) -> List<Int> {
  require every member in group { 0 <= member < candidates.size }
  claim every one: Int {
    result.has(one)
      == (0 <= one < candidates.size
        and not group.has(one)
        and any member in group { ever_meet(candidates[member].route, candidates[one].route) })
  }

  var neighbours = List<Int>()
  for one, candidate in candidates {
    if not group.has(one) and group.any(member => meet(candidates[member].route, candidate.route)) {
      neighbours.push(one)
    }
  }

  neighbours
}

// An aircraft is promising if it has done well in general, and beside these members in particular.
fn promise_in(candidates: [Candidate], group: [Int], one: Int) -> F64 {
  record = candidates[one].record
  record.overall.promise()
    * group.sum(member => record.beside(candidates[member].route.aircraft.tail).promise())
}

fn draw(choices: [Int], weight: fn(Int) -> F64, edit rng: Rng) -> Int {
  require not choices.is_empty()
  claim choices.has(result)

  choices[rng.weighted(choices.map(weight)) else panic("every promise is positive")]
}
