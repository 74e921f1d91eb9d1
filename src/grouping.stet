// Chooses a few aircraft whose routes meet, favouring those that have led to savings before.
import random { Rng }
import ./meeting { ever_meet, meet }
import ./route { Route }
import ./sweep
import ./track_record { TrackRecord }

pub type GroupSize = Int where 2 <= it <= 8

pub data Candidate { route: Route, record: TrackRecord }

// A group lists positions among the candidates, each once. Each member after the first meets one
// that comes before it, so they're all linked.
pub spec fn is_linked(candidates: [Candidate], group: [Int]) -> Bool {
  (every member in group { 0 <= member < candidates.size }) and every at in 1..group.size {
    not group[..at].has(group[at]) and any earlier in group[..at] {
      ever_meet(candidates[earlier].route, candidates[group[at]].route)
    }
  }
}

spec fn meets_nobody(candidates: [Candidate], one: Int) -> Bool {
  require 0 <= one < candidates.size

  every other in 0..candidates.size {
    other == one or not ever_meet(candidates[one].route, candidates[other].route)
  }
}

// The group is smaller than `size` if no other candidate meets it. This runs while other writers
// wait, so it mustn't compare every pair of routes.
pub fn choose(candidates: [Candidate], size: GroupSize, edit rng: Rng) -> List<Int>? {
  claim if result is some(group) { 2 <= group.size <= size and is_linked(candidates, group) }
  claim if result is none {
    every one in 0..candidates.size { meets_nobody(candidates, one) }
  }

  if candidates.is_empty() { return none }
  first_try = draw_group(candidates, positions(candidates), size, edit rng)
  if first_try.size >= 2 { return first_try }

  // That draw began with an aircraft that meets nobody. A sweep costs more than a draw, so
  // it's only made now. Leaving out all who meet nobody doesn't change the others' chances.
  partnered = partnered_positions(candidates)
  if partnered.is_empty() { return none }
  draw_group(candidates, partnered, size, edit rng)
}

// Each of these candidates meets another of them.
spec fn all_have_partners(candidates: [Candidate], among: [Int]) -> Bool {
  every one in among {
    0 <= one < candidates.size and any other in among {
      0 <= other < candidates.size
        and other != one
        and ever_meet(candidates[one].route, candidates[other].route)
    }
  }
}

fn partnered_positions(candidates: [Candidate]) -> List<Int> {
  claim every one in 0..candidates.size { result.has(one) or meets_nobody(candidates, one) }
  claim all_have_partners(candidates, result)

  found = sweep.with_partners(candidates.map(candidate => candidate.route))
  prove every one in found {
    0 <= one < candidates.size and any other in 0..candidates.size {
      found.has(other)
        and other != one
        and ever_meet(candidates[one].route, candidates[other].route)
    }
  }

  positions(candidates).filter(one => found.has(one))
}

fn positions(candidates: [Candidate]) -> List<Int> {
  claim every one: Int { result.has(one) == (0 <= one < candidates.size) }

  List.filled_by(candidates.size, index => index)
}

// Draws one of `among`, and grows a group around it from the rest.
fn draw_group(candidates: [Candidate], among: [Int], size: GroupSize, edit rng: Rng) -> List<Int> {
  require not among.is_empty()
  proved require every one in among { 0 <= one < candidates.size }
  claim 1 <= result.size <= size and is_linked(candidates, result)
  claim if all_have_partners(candidates, among) { result.size >= 2 }

  first = draw(among, one => candidates[one].record.overall.promise(), edit rng)
  grow(candidates, first, among.filter(one => one != first), size, edit rng)
}

// Adds some of `others` to `first`, one at a time.
fn grow(
  candidates: [Candidate],
  first: Int,
  others: [Int],
  size: GroupSize,
  edit rng: Rng,
) -> List<Int> {
  require 0 <= first < candidates.size
  proved require every one in others { 0 <= one < candidates.size and one != first }
  claim 1 <= result.size <= size and is_linked(candidates, result)
  claim if result.size == 1 {
    every one in others {
      not ever_meet(candidates[first].route, candidates[one].route)
    }
  }

  var group: List<Int> = [first], neighbours = List<Int>(), strangers = copy others
  while group.size < size {
    invariant 1 <= group.size <= size and group[0] == first and is_linked(candidates, group)
    invariant if group.size == 1 { strangers == others }
    invariant every one in strangers { 0 <= one < candidates.size and not group.has(one) }
    invariant every one in neighbours {
      0 <= one < candidates.size
        and not group.has(one)
        and not strangers.has(one)
        and any member in group { ever_meet(candidates[member].route, candidates[one].route) }
    }

    met = met_by(candidates, group[group.size - 1], strangers)
    strangers.retain(one => not met.has(one))
    neighbours.extend(met)
    if neighbours.is_empty() { break }
    next = draw(neighbours, one => promise_in(candidates, group, one), edit rng)
    neighbours.retain(one => one != next)
    group.push(next)
  }

  group
}

fn met_by(candidates: [Candidate], member: Int, others: [Int]) -> List<Int> {
  require 0 <= member < candidates.size
  proved require every one in others { 0 <= one < candidates.size }
  claim every one: Int {
    result.has(one)
      == (others.has(one) and ever_meet(candidates[member].route, candidates[one].route))
  }

  others.filter(one => meet(candidates[member].route, candidates[one].route))
}

// An aircraft is promising if it has done well in general, and beside these members in particular.
fn promise_in(candidates: [Candidate], group: [Int], one: Int) -> F64 {
  record = candidates[one].record
  record.overall.promise()
    * group.sum(member => record.beside(candidates[member].route.aircraft.tail).promise())
}

fn draw(choices: [Int], weight: fn(Int) -> F64, edit rng: Rng) -> Int {
  require not choices.is_empty()
  claim choices.has(result)

  choices[rng.weighted(choices.map(weight)) else panic("every promise is positive")]
}
