// What the organizer decides for a meet.
import json { Json }

pub type Allowance = Int where 0 <= it <= 1_000
pub type CountdownSeconds = Int where 1 <= it <= 86_400
pub type WindowSeconds = Int where 0 <= it <= 86_400

pub data Rules {
  // How many times an attempt's weight may be changed once it has been declared.
  changes_allowed: Allowance,
  countdown_seconds: CountdownSeconds,

  // How far into the countdown the called lifter's weight may still be set.
  change_window_seconds: WindowSeconds,
} where change_window_seconds <= countdown_seconds, "can't accept changes after the countdown ends"

pub Rules is Json

pub fn Rules.countdown(self) -> Duration { Duration.from_seconds(@countdown_seconds) }

pub fn Rules.change_window(self) -> Duration { Duration.from_seconds(@change_window_seconds) }
