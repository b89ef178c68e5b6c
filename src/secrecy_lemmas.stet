// The longer cases of `open_verdicts_change_no_reply`. Each shows that the two runs are refused
// alike, and then that what their replies show is the same.
part of secrecy

spec fn card_in(state: State, id: Str, lift: Lift, lot: Lot) -> Card? {
  meet = try state.stored(id)
  meet.round(lift).cards.get(lot)
}

proof fn meet_views_agree(meet: Meet, twin: Meet, id: Str) {
  require are_alike(meet, twin)
  claim if views.of_meet(id, meet) returns first {
    if views.of_meet(id, twin) returns second { identical(first, second) }
  }
}

proof fn results_agree(meet: Meet, twin: Meet) {
  require are_alike(meet, twin)
  claim if results.of_meet(meet) returns first {
    if results.of_meet(twin) returns second { identical(first, second) }
  }
}

fn appointments_agree(
  edit one: State,
  edit other: State,
  tx: Tx,
  id: Str,
  names: OfficialNames,
) -> ProofOnly<Bool> fails nothing {
  proved require look_alike(one, other, id)
  claim result

  first = outcome(() => replies.appoint_officials(edit one, tx, id, names))
  second = outcome(() => replies.appoint_officials(edit other, tx, id, names))

  // Both meets get the same officials, so they're still alike when they're shown.
  prove look_alike(one, other, id)
  prove (first is :replied(_)) == (second is :replied(_))
  prove if first is :refused(_) { identical(first, second) }
  prove identical(first, second) by {
    if one.stored(id) is some(meet) and other.stored(id) is some(twin) {
      meet_views_agree(meet, twin, id)
    }
  }

  proof_only(identical(first, second))
}

fn declarations_agree(
  edit one: State,
  edit other: State,
  tx: Tx,
  id: Str,
  attempt: AttemptId,
  kg: Kg,
) -> ProofOnly<Bool> fails nothing {
  proved require look_alike(one, other, id)
  claim result

  first = outcome(() => replies.declare(edit one, tx, id, attempt, kg))
  second = outcome(() => replies.declare(edit other, tx, id, attempt, kg))
  prove (first is :replied(_)) == (second is :replied(_))
  prove if first is :refused(_) { identical(first, second) }
  prove if first is :replied(_) {
    identical(
      card_in(one, id, attempt.lift, attempt.lot),
      card_in(other, id, attempt.lift, attempt.lot),
    )
  }

  proof_only(identical(first, second))
}

fn withdrawals_agree(
  edit one: State,
  edit other: State,
  tx: Tx,
  id: Str,
  lot: Lot,
  lift: Lift,
) -> ProofOnly<Bool> fails nothing {
  proved require look_alike(one, other, id)
  claim result

  first = outcome(() => replies.withdraw(edit one, tx, id, lot, lift))
  second = outcome(() => replies.withdraw(edit other, tx, id, lot, lift))
  prove (first is :replied(_)) == (second is :replied(_))
  prove if first is :refused(_) { identical(first, second) }

  proof_only(identical(first, second))
}

fn reinstatements_agree(
  edit one: State,
  edit other: State,
  tx: Tx,
  id: Str,
  lot: Lot,
  lift: Lift,
) -> ProofOnly<Bool> fails nothing {
  proved require look_alike(one, other, id)
  claim result

  prove if one.stored(id) is some(meet)
      and other.stored(id) is some(twin)
      and meet.lifters.get(lot) is some(lifter) {
    meet.is_settled(lifter.category, lift) == twin.is_settled(lifter.category, lift)
  }

  first = outcome(() => replies.reinstate(edit one, tx, id, lot, lift))
  second = outcome(() => replies.reinstate(edit other, tx, id, lot, lift))
  prove (first is :replied(_)) == (second is :replied(_))
  prove if first is :refused(_) { identical(first, second) }

  proof_only(identical(first, second))
}

fn verdicts_agree(
  edit one: State,
  edit other: State,
  tx: Tx,
  id: Str,
  attempt: AttemptId,
  verdict: Verdict,
  kg: Kg?,
) -> ProofOnly<Bool> fails nothing {
  proved require look_alike(one, other, id)
  proved require not is_told(one, tx.user_id, id, :judge(attempt, verdict, kg))
    and not is_told(other, tx.user_id, id, :judge(attempt, verdict, kg))
  proved require is_from_judged_seat(one, tx.user_id, id, :judge(attempt, verdict, kg))
    == is_from_judged_seat(other, tx.user_id, id, :judge(attempt, verdict, kg))
  claim result

  spec before = card_in(one, id, attempt.lift, attempt.lot)
  spec ballot = Ballot { referee: tx.user_id, seat: one.stored(id)?.seat_of(tx.user_id), verdict }
  spec refusal = verdict_refusal(one, tx.user_id, id, attempt, verdict, kg)
  prove identical(card_in(other, id, attempt.lift, attempt.lot), before)
  prove ballot.seat == other.stored(id)?.seat_of(tx.user_id)
  prove refusal == verdict_refusal(other, tx.user_id, id, attempt, verdict, kg)
  prove has_part(one, tx.user_id, id) == has_part(other, tx.user_id, id)
  first = judge_unseen(edit one, tx, id, attempt, verdict, kg)
  second = judge_unseen(edit other, tx, id, attempt, verdict, kg)
  prove (first is :replied(_)) == (second is :replied(_))
  prove if first is :refused(_) { identical(first, second) }
  prove if first is :replied(_) {
    identical(
      card_in(one, id, attempt.lift, attempt.lot),
      card_in(other, id, attempt.lift, attempt.lot),
    )
  } by {
    if before is some(was)
        and attempt.number <= was.taken.size
        and card_in(one, id, attempt.lift, attempt.lot) is some(card)
        and card_in(other, id, attempt.lift, attempt.lot) is some(twin) {
      late_verdicts_agree(was, card, twin, attempt.number, ballot)
    }
  }

  proof_only(identical(first, second))
}

spec fn has_part(state: State, by: Str, id: Str) -> Bool {
  state.stored(id) is some(meet) and meet.gives_a_part_to(by)
}

spec fn verdict_refusal(
  state: State,
  by: Str,
  id: Str,
  attempt: AttemptId,
  verdict: Verdict,
  kg: Kg?,
) -> Refusal? {
  meet = try state.stored(id)
  meet.refusal_of_verdict(by, attempt, verdict, kg)
}

// Whether `card` is `was` after a verdict on an attempt that had been decided.
spec fn has_late_verdict(card: Card, was: Card, number: Int, ballot: Ballot) -> Bool {
  earlier = was.taken.get(number - 1) else return false
  taken = card.taken.get(number - 1) else return false
  card.next == was.next
    and card.taken.size == was.taken.size
    and taken.kg == earlier.kg
    and taken.turn == earlier.turn
    and taken.ballots.given
      == (if earlier.ballots.is_repeat(ballot) {
        earlier.ballots.given
      } else {
        earlier.ballots.given + [ballot]
      })
    and every at, other in was.taken { at == number - 1 or card.taken[at] == other }
}

proof fn late_verdicts_agree(was: Card, card: Card, twin: Card, number: Int, ballot: Ballot) {
  require has_late_verdict(card, was, number, ballot)
    and has_late_verdict(twin, was, number, ballot)
  claim identical(card, twin)
}

// One run of `verdicts_agree`. Its claims say all that the reply is made from, so that the prover
// needn't follow both runs at once.
fn judge_unseen(
  edit state: State,
  tx: Tx,
  id: Str,
  attempt: AttemptId,
  verdict: Verdict,
  kg: Kg?,
) -> Outcome fails nothing {
  proved require not is_told(state, tx.user_id, id, :judge(attempt, verdict, kg))
  spec before = card_in(old state, id, attempt.lift, attempt.lot)
  claim if before is some(card) and attempt.number > card.taken.size {
    identical(card_in(state, id, attempt.lift, attempt.lot), before)
  }

  spec ballot = Ballot {
    referee: tx.user_id,
    seat: (old state).stored(id)?.seat_of(tx.user_id),
    verdict,
  }

  claim if result is :replied(_) and before is some(was) and attempt.number <= was.taken.size {
    card_in(state, id, attempt.lift, attempt.lot) is some(card)
      and has_late_verdict(card, was, attempt.number, ballot)
  }

  spec refusal = verdict_refusal(old state, tx.user_id, id, attempt, verdict, kg)
  claim (result is :replied(_)) == (has_part(old state, tx.user_id, id) and refusal is none)
  claim if result is :refused(given) {
    if has_part(old state, tx.user_id, id) {
      refusal is some(reason) and identical(given, reason.to_error())
    } else {
      identical(given, error.not_found())
    }
  }

  outcome(() => replies.judge(edit state, tx, id, attempt, verdict, kg))
}

fn calls_agree(edit one: State, edit other: State, tx: Tx, id: Str) -> ProofOnly<Bool>
    fails nothing {
  proved require look_alike(one, other, id)
  claim result

  first = outcome(() => replies.call_next(edit one, tx, id))
  second = outcome(() => replies.call_next(edit other, tx, id))
  proof_only(identical(first, second))
}

fn reports_agree(
  edit one: State,
  edit other: State,
  tx: Tx,
  id: Str,
  attempt: AttemptId,
  kg: Kg?,
) -> ProofOnly<Bool> fails nothing {
  proved require look_alike(one, other, id)
  claim result

  first = outcome(() => replies.report_start(edit one, tx, id, attempt, kg))
  second = outcome(() => replies.report_start(edit other, tx, id, attempt, kg))
  prove (first is :replied(_)) == (second is :replied(_))
  prove if first is :refused(_) { identical(first, second) }
  proof_only(identical(first, second))
}
