// How well each aircraft has done in past groups, by itself and beside each other aircraft.
import ./fleet { Tail }

// A try is counted when a group is handed out, so one that's abandoned counts as a failure.
pub data Tally { tries: Int = 0, wins: Int = 0 } where @tries >= 0 and @wins >= 0

// The estimated chance that the next try wins. It starts at a half, and never falls to 0, so
// nothing is given up on for good.
pub fn Tally.promise(self) -> F64 { F64(@wins + 1) / F64(@tries + 2) }

pub data TrackRecord { overall: Tally = Tally {}, partners: Map<Text, Tally> = Map() }

pub fn TrackRecord.beside(self, partner: Str) -> Tally { @partners.get(partner) else Tally {} }

pub type Outcome = tried | won

// Counts an outcome for `tail`, whose record this is, as one of `group`.
pub fn TrackRecord.count(edit self, outcome: Outcome, tail: Str, group: [Tail]) {
  @overall.count(outcome)
  for partner in group {
    if partner != tail { @partners.get_or_insert(partner, Tally {}).count(outcome) }
  }
}

fn Tally.count(edit self, outcome: Outcome) {
  match outcome {
    :tried => @tries += 1
    :won => @wins += 1
  }
}
