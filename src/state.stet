// The stored data, and the rules that every change to it has to pass. A meet is one row, so each
// request sees and saves all of it at once.
import error
import server/http
import server/saved_state { Tx }
import server/store
import ./conduct { Subject }
import ./health
import ./meet { Lift, Meet }
import ./refusal { Refusal }

const max_meets_per_organizer = 1_000
const max_lifters_per_organizer = 10_000

// An organizer's amount is the number of lifters in all of their meets.
data MeetIndexes { organizer: store.Index<Text>, person: store.Index<Text> }

MeetIndexes is store.Indexes<Text, Meet> {
  fn add_keys(edit self, _id: Text, meet: Meet) {
    claim every user_id: Text {
      @person.has(user_id) == ((old @person).has(user_id) or meet.gives_a_part_to(user_id))
    }

    @organizer.add_amount(meet.organizer.id, meet.lifters.size)
    for id in meet.people() { @person.add(id) }
  }
}

// The table is private, so a route can only reach a meet by saying who is asking.
pub type State { meets: store.Table<Text, Meet, store.InMemory, MeetIndexes> = store.Table() }
pub State is store.Tables

pub const database = saved_state.Database<State>.new()

pub spec fn State.stored(self, id: Str) -> Meet? { @meets.row(id) }

// To someone who has no part in a meet, it doesn't exist.
fn State.find_meet(self, user_id: Str, id: Str) -> Meet {
  claim succeeds == (@meets.row(id) is some(stored) and stored.gives_a_part_to(user_id))
  claim if succeeds { @meets.row(id) is some(stored) and identical(result, stored) }

  meet = error.found(@meets.get(id))
  if not meet.people().has(user_id) { fail error.not_found() }
  meet
}

pub fn State.meet(self, caller: http.SignedIn<Text>, id: Str) -> Meet { @find_meet(caller.id, id) }

// Makes a route's change to one meet. A repeat of an idempotency key is sent the first reply
// without running `change`, so the caller's part has to be checked before that as well.
pub inline fn write_meet(
  request: http.Request,
  caller: http.SignedIn<Text>,
  id: Str,
  change: saved_state.Edit<State, http.Response>,
) -> http.Response {
  _ = database.state().find_meet(caller.id, id)
  health.watch(() => database.write(request, caller, change))
}

const page_size = 100

// Returns a page of the meets that the caller has a part in, newest first.
pub fn State.meets_of<T: Owned>(
  self,
  caller: http.SignedIn<Text>,
  cursor: Str,
  to_item: fn(Text, Meet) -> T,
) -> store.Page<T> {
  claim every item in result.items {
    any id: Text {
      @meets.row(id) is some(meet)
        and meet.gives_a_part_to(caller.id)
        and identical(item, to_item(id, meet))
    }
  }

  rows = @meets.all_with_key(it => it.person, caller.id).reversed()
  rows.page<T>(cursor, page_size, (id, meet) => to_item(id, meet))
}

// Whether an organizer may have another lifter, in any of their meets.
pub fn State.has_room_for_lifter(self, organizer: Str) -> Bool {
  @meets.sum_by(it => it.organizer, organizer) < max_lifters_per_organizer
}

pub fn State.add_meet(edit self, id: Str, take meet: Meet) { @meets.insert(id, meet) }

// Saves and returns the meet as `change` leaves it. If that's refused, nothing is saved.
pub fn State.change_meet(
  edit self,
  tx: Tx,
  id: Str,
  change: fn(edit Meet) fails Refusal | error.Error,
) -> Meet {
  var meet = @find_meet(tx.user_id, id)
  change(edit meet) catch Refusal(refusal) { fail refusal.to_error() }
  @meets.put(id, meet)
  meet
}

pub fn State.remove_meet(edit self, tx: Tx, id: Str) {
  @find_meet(tx.user_id, id).check_organizer(tx.user_id) catch Refusal(refusal) {
    fail refusal.to_error()
  }

  @meets.remove(id)
}

pub State is saved_state.Stored {
  keeps_members = true

  fn rules(before: State, after: State, edit tx: Tx) {
    State { meets: _ } = after  // A new table won't compile until it's listed here.

    // These three run at every save, and are also proved.
    is_own_meet = after.is_saved_by_creator(before, tx.user_id)
    kept_own_meet = tx.keeps_rule("a meet's organizer is whoever created it", is_own_meet)
    proved require kept_own_meet

    has_a_part = after.is_saved_by_participant(before, tx.user_id)
    kept_has_a_part = tx.keeps_rule("only someone with a part in a meet can change it", has_a_part)
    proved require kept_has_a_part

    is_bar_up = after.keeps_bars_up(before)
    kept_bar_up = tx.keeps_rule("within a lift, the bar never drops", is_bar_up)
    proved require kept_bar_up

    // These two run at every save, and aren't proved.
    tx.guard_rule(
      "an organizer has at most 1,000 meets",
      after.keeps_meet_quota(before),
      message: "You have too many meets.",
    )
    tx.guard_rule(
      "no entry takes an organizer past 10,000 lifters",
      after.keeps_lifter_quota(before),
    )

    // The rules of conduct are only proved, so they cost nothing as the server runs.
    if not tx.skips_proof {
      proved require after.keeps_conduct(before, tx, :setup)
      proved require after.keeps_conduct(before, tx, :calls)
      proved require after.keeps_conduct(before, tx, :weights)
      proved require after.keeps_conduct(before, tx, :verdicts)
      proved require after.keeps_conduct(before, tx, :results)

      // So no subject can be left out above.
      proved require every subject: Subject { after.keeps_conduct(before, tx, subject) }
    }
  }
}

fn State.is_saved_by_creator(self, before: State, user_id: Str) -> Bool {
  @meets.all_new_values(before.meets, meet => meet.organizer.id, id => id == user_id)
}

fn State.is_saved_by_participant(self, before: State, user_id: Str) -> Bool {
  @meets.all_old_rows(before.meets, meet => meet.people().has(user_id))
}

// A Round's claims cover its methods. This also covers code that replaces a whole row.
fn State.keeps_bars_up(self, before: State) -> Bool {
  @meets.all_changes(before.meets, (_, old_meet, new_meet) => {
    was = old_meet else return true
    now = new_meet else return true
    Lift.all.all(lift => now.round(lift).bar >= was.round(lift).bar)
  })
}

fn State.keeps_meet_quota(self, before: State) -> Bool {
  @meets.all_new_values(
    before.meets,
    meet => meet.organizer.id,
    id => @meets.count_by(it => it.organizer, id) <= max_meets_per_organizer,
  )
}

// An earlier version may have saved more, and then only adding to them breaks this.
fn State.keeps_lifter_quota(self, before: State) -> Bool {
  @meets.all_changes(before.meets, (_, old_meet, new_meet) => {
    meet = new_meet else return true
    meet.lifters.size <= (old_meet?.lifters.size else 0)
      or @meets.sum_by(it => it.organizer, meet.organizer.id) <= 10_000
  })
}

spec fn State.keeps_conduct(self, before: State, tx: Tx, subject: Subject) -> Bool {
  every id: Text {
    conduct.is_proper(subject, before.stored(id), @stored(id), tx.user_id, tx.now)
  }
}
