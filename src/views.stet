// What clients are sent. These are apart from the stored types, so that a new stored field isn't
// sent by accident.
import json { Json }
import ./meet { Meet }
import ./rules { Rules }

pub data MeetView { id: Text, name: Text, organizer: Text, rules: Rules }
pub MeetView is Json { writes_null = true }

pub fn of_meet(id: Str, meet: Meet) -> MeetView {
  MeetView { id, name: meet.name, organizer: meet.organizer.name, rules: meet.rules }
}
