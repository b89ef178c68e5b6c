// Whether writes are being saved, for the health check. It's only known once one has failed.
import error
import server/http { Response }

pub type SaveRecord {
  // How many writes couldn't be saved.
  failed: Size = 0,

  // How many of those had failed when a write that was saved began. Writes that overlap can finish
  // in any order, so one that was already under way doesn't show that saving works again.
  mended: Size = 0,
}

pub fn SaveRecord.new() -> SaveRecord { SaveRecord {} }

pub fn SaveRecord.failures(self) -> Size { @failed }

pub fn SaveRecord.note_failure(edit self) { @failed += 1 }

pub fn SaveRecord.note_save(edit self, failures_before: Size) {
  @mended = max(@mended, failures_before)
}

pub fn SaveRecord.are_working(self) -> Bool { @mended == @failed }

pub locked port Saves = SaveRecord { failures, note_failure, note_save, are_working }

// Whether joining or logging in got 503 because the password couldn't be hashed. A busy hasher has
// tags of its own. But a hash that runs out of memory is just tagged "down", like a store that's
// down, so only its words tell it apart. If the library rewords them, such a failure will turn the
// health check red until the next write is saved.
fn is_failure_to_hash(e: error.Error) -> Bool {
  ["busy_line", "busy_hasher"].has("{e.log_tag()}") or "{e.reason}".contains("no memory to hash")
}

// A broken disk's 503 has no one cause, source or tag to match. So every 503 counts, apart from
// those that are known to be about something else: a hash, or a request that was canceled.
fn is_failure_to_save(e: error.Error) -> Bool {
  e.status == 503 and not is_failure_to_hash(e) and e.cause is not :stopped
}

// Every route's write goes through this.
pub inline fn watch(write: fn() -> Response fails error.Error) -> Response {
  failures_before = Saves.failures()
  response = write() catch e {
    if is_failure_to_save(e) { Saves.note_failure() }
    fail e
  }

  // The repeat of an idempotency key saves nothing.
  if not response.is_repeat { Saves.note_save(failures_before) }
  response
}
