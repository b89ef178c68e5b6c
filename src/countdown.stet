// The clock of the lifter who was called last, and their call for as long as it's open.
import ./ballots { Ballots }
import ./order { Lot }
import ./rules { Rules }

pub type TimeUsed = Duration where it >= 0s

pub data Call {
  at: Moment,

  // Whether the marshal has reported that the lifter has begun.
  lift_begun: Bool = false,
  ballots: Ballots = Ballots(),
}

// It runs while the call is open, and is stopped once a new weight or a withdrawal has ended that.
pub data Countdown {
  lot: Lot,

  // The time that had gone before the open call, or before the clock was stopped.
  used: TimeUsed = 0s,
  call: Call? = none,
}

// Opens a call. If the `last` countdown was this lifter's too, it runs on from where it stopped.
pub fn start(lot: Lot, last: Countdown?, now: Moment) -> Countdown {
  used = if last is some(stopped) and stopped.lot == lot { stopped.used } else { 0s }
  Countdown { lot, used, call: Call { at: now } }
}

// Ends the call and stops the clock, if they're this lifter's.
pub fn stop(edit last: Countdown?, lot: Lot, now: Moment) {
  if last is some(countdown) and countdown.lot == lot {
    last = Countdown { lot, used: countdown.used_by(now) }
  }
}

fn Countdown.used_by(self, now: Moment) -> TimeUsed {
  call = @call else return @used

  // If the server's clock has been set back to before the call, that mustn't refund any time.
  @used + max(now - call.at, 0s)
}

pub fn Countdown.is_past_deadline(self, rules: Rules, now: Moment) -> Bool {
  @used_by(now) >= rules.change_window()
}

// When the lifter will have used this much time, or none if the clock is stopped. If they already
// had when they were called, it's before the call.
pub fn Countdown.reaches(self, limit: Duration) -> Moment? {
  call = try @call
  call.at + (limit - @used)
}
