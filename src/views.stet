// What clients are sent. These are apart from the stored types, so that a new stored field isn't
// sent by accident.
import json { Json }
import ./ballots { Ballots, Verdict }
import ./card { Card, Kg }
import ./meet { Lift, Meet }
import ./order { Lot }
import ./round { Round }
import ./rules { Rules }

pub data MeetSummary is Json { id: Text, name: Text }

pub data MeetView {
  id: Text,
  name: Text,
  organizer: Text,
  rules: Rules,
  officials: OfficialsView?,
  lifters: List<LifterView>,
}

pub MeetView is Json { writes_null = true }

pub data OfficialsView is Json { marshal: Text, referees: List<Text> }

pub fn of_meet(id: Str, meet: Meet) -> MeetView {
  MeetView {
    id,
    name: meet.name,
    organizer: meet.organizer.name,
    rules: meet.rules,
    officials: meet.officials.map(officials => OfficialsView {
      marshal: officials.marshal.name,
      referees: officials.referees.map(referee => copy referee.name),
    }),
    lifters: meet.lifters.keys().sorted().map(lot => of_lifter(meet, lot)),
  }
}

pub data LifterView {
  lot: Lot,
  name: Text,
  coach: Text,
  category: Text?,
  snatch: CardView,
  clean_and_jerk: CardView,
}

pub LifterView is Json { writes_null = true }

pub fn of_lifter(meet: Meet, lot: Lot) -> LifterView {
  lifter = meet.lifters[lot]
  LifterView {
    lot,
    name: lifter.name,
    coach: lifter.coach.name,
    category: lifter.category,
    snatch: of_card(meet, :snatch, lot),
    clean_and_jerk: of_card(meet, :clean_and_jerk, lot),
  }
}

pub data CardView { attempts: List<AttemptView>, next: AskView?, withdrawn: Bool }
pub CardView is Json { writes_null = true }

pub data AttemptView is Json { kg: Kg, decision: Verdict, verdicts: List<Verdict> }

fn of_attempt(kg: Kg, ballots: Ballots) -> AttemptView {
  decision = ballots.decision() else panic("an attempt is only recorded once it's decided")
  AttemptView { kg, decision, verdicts: ballots.given.map(ballot => ballot.verdict) }
}

pub data AskView is Json { attempt: Int, kg: Kg, declared: Bool, changes_left: Int }

pub fn of_card(meet: Meet, lift: Lift, lot: Lot) -> CardView {
  card_view(meet.round(lift).cards[lot], meet.rules)
}

fn card_view(card: Card, rules: Rules) -> CardView {
  CardView {
    attempts: card.taken.map(attempt => of_attempt(attempt.kg, attempt.ballots)),
    next: card.ask().map(ask => AskView {
      attempt: card.next_number(),
      kg: ask.kg,
      declared: ask.is_declared,
      changes_left: rules.changes_allowed - ask.changes,
    }),
    withdrawn: card.next is :withdrawn(_),
  }
}

// What a scoreboard shows. `now` is the server's time, to count down against. `lift` is none once
// the meet is over.
pub data Board { now: Moment, lift: Lift?, bar_kg: Kg?, call: CallView?, waiting: List<QueuedView> }
pub Board is Json { writes_null = true }

pub data QueuedView is Json { lot: Lot, name: Text, attempt: Int, kg: Kg }

pub data CallView is Json {
  lot: Lot,
  name: Text,
  attempt: Int,
  called_at: Moment,
  changes_close_at: Moment,
  countdown_ends_at: Moment,
  lift_begun: Bool,

  // Only their number, so that one referee's verdict can't sway the others.
  verdicts_in: Int,
}

fn of_call(meet: Meet, round: Round) -> CallView? {
  countdown = try round.countdown
  call = try countdown.call
  CallView {
    lot: countdown.lot,
    name: meet.lifters[countdown.lot].name,
    attempt: round.cards[countdown.lot].next_number(),
    called_at: call.at,
    changes_close_at: try countdown.reaches(meet.rules.change_window()),
    countdown_ends_at: try countdown.reaches(meet.rules.countdown()),
    lift_begun: call.lift_begun,
    verdicts_in: call.ballots.given.size,
  }
}

pub fn board(meet: Meet, now: Moment) -> Board {
  lift = meet.current_lift()
    else return Board { now, lift: none, bar_kg: none, call: none, waiting: [] }
  round = meet.round(lift)
  call = of_call(meet, round)
  waiting = round.waiting().map(queued => QueuedView {
    lot: queued.lot,
    name: meet.lifters[queued.lot].name,
    attempt: queued.attempt,
    kg: queued.kg,
  })

  Board { now, lift, bar_kg: Kg.of(round.bar), call, waiting }
}
