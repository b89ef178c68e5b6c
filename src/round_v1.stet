// A Round as earlier versions saved it. It's upgraded as it's read, so leave these types as they
// are.
part of round

data CallV1 {
  lot: Lot,
  at: Moment,
  used: TimeUsed = 0s,
  lift_begun: Bool = false,
  ballots: Ballots = Ballots(),
}

data StoppedClockV1 { lot: Lot, used: TimeUsed }

// These are the claims that Round had, from which the upgrade proves the ones that it has now.
type RoundV1 {
  rules: Rules,
  cards: Map<Lot, Card> = Map(),
  bar: Int = 0,
  call: CallV1? = none,
  stopped: StoppedClockV1? = none,
  turns: Size = 0,
}
  claim @call is none or @stopped is none
  claim if @call is some(call) {
    @bar > 0 and @cards.get(call.lot)?.next is some(:asking(ask)) and ask.kg == @bar
  }

  claim if @call is some(call) { call.ballots.decision() is none }
  claim every _, card in @cards {
    if card.next is :asking(ask) { ask.kg >= @bar }
  }

  claim every _, card in @cards {
    card.taken.all(attempt => attempt.ballots.decision() is not none)
  }

  claim every _, card in @cards {
    card.taken.all(attempt => attempt.kg <= @bar and attempt.turn <= @turns)
  }

  claim every _, card in @cards {
    match card.next {
      :undeclared | :withdrawn(:undeclared) => card.taken.is_empty()
      :asking(_) | :withdrawn(_) => card.taken.size < 3
      :finished => card.taken.size == 3
    }
  }

  claim every _, card in @cards {
    if card.next is :asking(ask) | :withdrawn(:asking(ask)) {
      ask.changes <= @rules.changes_allowed
    }
  }

pub RoundV1 is store.Row

pub Round is store.Row {
  version = 2

  fn upgrade(take saved: RoundV1) -> Round {
    last = if saved.call is some(CallV1 { lot, at, used, lift_begun, ballots }) {
      some(Countdown { lot, used, call: Call { at, lift_begun, ballots } })
    } else {
      saved.stopped.map(clock => Countdown { lot: clock.lot, used: clock.used })
    }

    Round {
      rules: saved.rules,
      cards: saved.cards,
      bar: saved.bar,
      countdown: last,
      turns: saved.turns,
    }
  }
}
