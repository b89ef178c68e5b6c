// What clients are sent. These are apart from the stored types, so that a new stored field isn't
// sent by accident.
import json { Json }
import ./meet { Meet }
import ./rules { Rules }

pub data MeetSummary is Json { id: Text, name: Text }

pub data MeetView { id: Text, name: Text, organizer: Text, rules: Rules, officials: OfficialsView? }
pub MeetView is Json { writes_null = true }

pub data OfficialsView is Json { marshal: Text, referees: List<Text> }

pub fn of_meet(id: Str, meet: Meet) -> MeetView {
  MeetView {
    id,
    name: meet.name,
    organizer: meet.organizer.name,
    rules: meet.rules,
    officials: meet.officials.map(officials => OfficialsView {
      marshal: officials.marshal.name,
      referees: officials.referees.map(referee => copy referee.name),
    }),
  }
}
