// The referees' verdicts on one attempt, and the decision that they add up to.
import json { Json }
import server/store
import ./refusal { Refusal }

pub type Verdict = good_lift | no_lift
pub Verdict is Json

const panel_size = 3
const majority = 2

// A position in a meet's list of referees.
pub type Seat = Int where 0 <= it < panel_size

// A ballot has both its referee's id and the seat that they gave it from, so that neither moving a
// referee nor replacing one makes a second vote. Those that earlier versions saved have no seat.
pub data Ballot { referee: Text, seat: Seat? = none, verdict: Verdict }

pub type Ballots { pub readonly given: List<Ballot> = [] }
  claim @given.size <= 3

  // No referee counts twice.
  // allow(slow-guard): there are at most three ballots
  claim every later in 0..@given.size {
    every earlier in 0..later { @given[earlier].referee != @given[later].referee }
  }

  // No seat counts twice.
  // allow(slow-guard): there are at most three ballots
  claim every later in 0..@given.size {
    every earlier in 0..later {
      @given[later].seat is none or @given[earlier].seat != @given[later].seat
    }
  }

  // A decision stands.
  claim every method {
    (old self).decision() is none or @decision() == (old self).decision()
  }

pub Ballots is store.Row

pub fn Ballots.new() -> Ballots { Ballots {} }

// Two verdicts that agree decide, without waiting for a third that couldn't overturn them.
pub fn Ballots.decision(self) -> Verdict? {
  claim every verdict: Verdict {
    (result == verdict) == (@given.count(ballot => ballot.verdict == verdict) >= 2)
  }

  claim if @given.size == 3 { result is not none }

  good_lifts = @given.count(ballot => ballot.verdict is :good_lift)
  no_lifts = @given.size - good_lifts
  if good_lifts >= majority { :good_lift } else if no_lifts >= majority { :no_lift } else { none }
}

// A referee can send their verdict again, but can't change it.
pub fn Ballots.add(edit self, ballot: Ballot) {
  spec is_their_first = (old @given).all(given => given.referee != ballot.referee)
  claim succeeds == ((old @given).has(ballot) or (is_their_first and (old @given).size < 3))
  claim if succeeds { @given.has(ballot) }
  claim @given == old @given or (succeeds and @given == old @given + [ballot])

  if @given.has(ballot) { return }
  if @given.any(given => given.referee == ballot.referee) { fail Refusal.verdict_given }
  if @given.size == panel_size { fail Refusal.all_verdicts_in }
  @given.push(ballot)
}
