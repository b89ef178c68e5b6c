// The referees' verdicts on one attempt, and the decision that they add up to.
import json { Json }
import server/store
import ./refusal { Refusal }

pub type Verdict = good_lift | no_lift
pub Verdict is Json

const panel_size = 3
const majority = 2

// A position in a meet's list of referees.
pub type Seat = Int where 0 <= it < panel_size

// A ballot has both its referee's id and the seat that they gave it from, so that neither moving a
// referee nor replacing one makes a second vote. Those that earlier versions saved have no seat.
pub data Ballot { referee: Text, seat: Seat? = none, verdict: Verdict }

pub type Ballots { pub readonly given: List<Ballot> = [] }
  claim @given.size <= 3

  // No referee counts twice.
  // allow(slow-guard): there are at most three ballots
  claim every later in 0..@given.size {
    every earlier in 0..later { @given[earlier].referee != @given[later].referee }
  }

  // No seat counts twice.
  // allow(slow-guard): there are at most three ballots
  claim every later in 0..@given.size {
    every earlier in 0..later {
      @given[later].seat is none or @given[earlier].seat != @given[later].seat
    }
  }

  // A decision stands.
  claim every method {
    (old self).decision() is none or @decision() == (old self).decision()
  }

pub Ballots is store.Row

pub fn Ballots.new() -> Ballots { Ballots {} }

// Two verdicts that agree decide, without waiting for a third that couldn't overturn them.
pub fn Ballots.decision(self) -> Verdict? {
  claim every verdict: Verdict {
    (result == verdict) == (@given.count(ballot => ballot.verdict == verdict) >= 2)
  }

  claim if @given.size == 3 { result is not none }

  good_lifts = @given.count(ballot => ballot.verdict is :good_lift)
  no_lifts = @given.size - good_lifts
  if good_lifts >= majority { :good_lift } else if no_lifts >= majority { :no_lift } else { none }
}

// Whether this ballot's referee has given its verdict already, from any seat. The claims use this,
// and the code doesn't.
pub spec fn Ballots.is_repeat(self, ballot: Ballot) -> Bool {
  any given in @given {
    given.referee == ballot.referee and given.verdict == ballot.verdict
  }
}

// The claims use this, and the code doesn't.
pub spec fn Ballots.has_seat(self, seat: Seat?) -> Bool {
  seat is not none and any given in @given { given.seat == seat }
}

// A referee can send their verdict again, even from another seat, but can't change it.
pub fn Ballots.add(edit self, ballot: Ballot) {
  spec is_their_first = (old @given).all(given => given.referee != ballot.referee)
  spec is_new = is_their_first and not (old self).has_seat(ballot.seat) and (old @given).size < 3
  claim succeeds == ((old self).is_repeat(ballot) or is_new)
  claim @given == if is_new { old @given + [ballot] } else { old @given }

  if @given.first_where(given => given.referee == ballot.referee) is some(earlier) {
    if earlier.verdict != ballot.verdict { fail Refusal.verdict_given }
    return
  }

  if @given.size == panel_size { fail Refusal.all_verdicts_in }
  if ballot.seat is some(seat) and @given.any(given => given.seat == seat) {
    fail Refusal.seat_judged
  }

  @given.push(ballot)
}
