// What clients are sent. These are apart from the stored types, so that a new stored field isn't
// sent by accident.
import json { Json }
import ./meet { Meet }
import ./order { Lot }
import ./rules { Rules }

pub data MeetSummary is Json { id: Text, name: Text }

pub data MeetView {
  id: Text,
  name: Text,
  organizer: Text,
  rules: Rules,
  officials: OfficialsView?,
  lifters: List<LifterView>,
}

pub MeetView is Json { writes_null = true }

pub data OfficialsView is Json { marshal: Text, referees: List<Text> }

pub fn of_meet(id: Str, meet: Meet) -> MeetView {
  MeetView {
    id,
    name: meet.name,
    organizer: meet.organizer.name,
    rules: meet.rules,
    officials: meet.officials.map(officials => OfficialsView {
      marshal: officials.marshal.name,
      referees: officials.referees.map(referee => copy referee.name),
    }),
    lifters: meet.lifters.keys().sorted().map(lot => of_lifter(meet, lot)),
  }
}

pub data LifterView is Json { lot: Lot, name: Text, coach: Text }

pub fn of_lifter(meet: Meet, lot: Lot) -> LifterView {
  lifter = meet.lifters[lot]
  LifterView { lot, name: lifter.name, coach: lifter.coach.name }
}
