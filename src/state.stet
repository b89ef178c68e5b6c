// The stored data, and the rules that every change to it has to pass. A meet is one row, so each
// request sees and saves all of it at once.
import server/saved_state { Tx }
import server/store
import ./meet { Meet }

const max_meets_per_organizer = 1_000

data MeetIndexes { organizer: store.Index<Text> }

MeetIndexes is store.Indexes<Text, Meet> {
  fn add_keys(edit self, _id: Text, meet: Meet) { @organizer.add(meet.organizer.id) }
}

pub type State { meets: store.Table<Text, Meet, store.InMemory, MeetIndexes> = store.Table() }
pub State is store.Tables

pub const database = saved_state.Database<State>.new()

pub fn State.add_meet(edit self, id: Str, take meet: Meet) { @meets.insert(id, meet) }

pub State is saved_state.Stored {
  keeps_members = true

  fn rules(before: State, after: State, edit tx: Tx) {
    State { meets } = after  // A new table won't compile until it's listed here.

    is_own_meet =
      meets.all_new_values(before.meets, meet => meet.organizer.id, id => id == tx.user_id)
    tx.guard_rule("a meet's organizer is whoever created it", is_own_meet)

    is_within_quota = meets.all_new_values(
      before.meets,
      meet => meet.organizer.id,
      id => meets.count_by(it => it.organizer, id) <= max_meets_per_organizer,
    )
    tx.guard_rule(
      "an organizer has at most 1,000 meets",
      is_within_quota,
      message: "You have too many meets.",
    )
  }
}
