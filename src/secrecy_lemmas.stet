// The longer cases of `open_verdicts_change_no_reply`. Each shows that the two runs are refused
// alike, and then that what their replies show is the same.
part of secrecy

spec fn card_in(state: State, id: Str, lift: Lift, lot: Lot) -> Card? {
  meet = try state.stored(id)
  meet.round(lift).cards.get(lot)
}

proof fn meet_views_agree(meet: Meet, twin: Meet, id: Str) {
  require are_alike(meet, twin)
  claim if views.of_meet(id, meet) returns first {
    if views.of_meet(id, twin) returns second { identical(first, second) }
  }
}

fn appointments_agree(
  edit one: State,
  edit other: State,
  tx: Tx,
  id: Str,
  names: OfficialNames,
) -> ProofOnly<Bool> fails nothing {
  proved require look_alike(one, other, id)
  claim result

  first = outcome(() => replies.appoint_officials(edit one, tx, id, names))
  second = outcome(() => replies.appoint_officials(edit other, tx, id, names))

  // Both meets get the same officials, so they're still alike when they're shown.
  prove look_alike(one, other, id)
  prove (first is :replied(_)) == (second is :replied(_))
  prove if first is :refused(_) { identical(first, second) }
  prove identical(first, second) by {
    if one.stored(id) is some(meet) and other.stored(id) is some(twin) {
      meet_views_agree(meet, twin, id)
    }
  }

  proof_only(identical(first, second))
}

fn declarations_agree(
  edit one: State,
  edit other: State,
  tx: Tx,
  id: Str,
  attempt: AttemptId,
  kg: Kg,
) -> ProofOnly<Bool> fails nothing {
  proved require look_alike(one, other, id)
  claim result

  first = outcome(() => replies.declare(edit one, tx, id, attempt, kg))
  second = outcome(() => replies.declare(edit other, tx, id, attempt, kg))
  prove (first is :replied(_)) == (second is :replied(_))
  prove if first is :refused(_) { identical(first, second) }
  prove if first is :replied(_) {
    identical(
      card_in(one, id, attempt.lift, attempt.lot),
      card_in(other, id, attempt.lift, attempt.lot),
    )
  }

  proof_only(identical(first, second))
}

fn withdrawals_agree(
  edit one: State,
  edit other: State,
  tx: Tx,
  id: Str,
  lot: Lot,
  lift: Lift,
) -> ProofOnly<Bool> fails nothing {
  proved require look_alike(one, other, id)
  claim result

  first = outcome(() => replies.withdraw(edit one, tx, id, lot, lift))
  second = outcome(() => replies.withdraw(edit other, tx, id, lot, lift))
  prove (first is :replied(_)) == (second is :replied(_))
  prove if first is :refused(_) { identical(first, second) }

  proof_only(identical(first, second))
}

fn verdicts_agree(
  edit one: State,
  edit other: State,
  tx: Tx,
  id: Str,
  attempt: AttemptId,
  verdict: Verdict,
) -> ProofOnly<Bool> fails nothing {
  proved require look_alike(one, other, id)
  proved require not is_told(one, tx.user_id, id, :judge(attempt, verdict))
    and not is_told(other, tx.user_id, id, :judge(attempt, verdict))
  proved require is_from_judged_seat(one, tx.user_id, id, :judge(attempt, verdict))
    == is_from_judged_seat(other, tx.user_id, id, :judge(attempt, verdict))
  claim result

  first = outcome(() => replies.judge(edit one, tx, id, attempt, verdict))
  second = outcome(() => replies.judge(edit other, tx, id, attempt, verdict))
  spec before = card_in(old one, id, attempt.lift, attempt.lot)
  prove if before is some(card) and attempt.number > card.taken.size {
    identical(card_in(one, id, attempt.lift, attempt.lot), before)
  }

  prove if before is some(card) and attempt.number > card.taken.size {
    identical(card_in(other, id, attempt.lift, attempt.lot), before)
  }

  prove (first is :replied(_)) == (second is :replied(_))
  prove if first is :refused(_) { identical(first, second) }
  prove if first is :replied(_) {
    identical(
      card_in(one, id, attempt.lift, attempt.lot),
      card_in(other, id, attempt.lift, attempt.lot),
    )
  }

  proof_only(identical(first, second))
}

fn calls_agree(edit one: State, edit other: State, tx: Tx, id: Str) -> ProofOnly<Bool>
    fails nothing {
  proved require look_alike(one, other, id)
  claim result

  first = outcome(() => replies.call_next(edit one, tx, id))
  second = outcome(() => replies.call_next(edit other, tx, id))
  proof_only(identical(first, second))
}

fn reports_agree(
  edit one: State,
  edit other: State,
  tx: Tx,
  id: Str,
  attempt: AttemptId,
) -> ProofOnly<Bool> fails nothing {
  proved require look_alike(one, other, id)
  claim result

  first = outcome(() => replies.report_start(edit one, tx, id, attempt))
  second = outcome(() => replies.report_start(edit other, tx, id, attempt))
  prove (first is :replied(_)) == (second is :replied(_))
  prove if first is :refused(_) { identical(first, second) }
  prove look_alike(one, other, id)
  proof_only(identical(first, second))
}
