// The reasons why the desk turns a request down. A case's name is the error code that clients see.
import error

pub table Refusal      | status: u16 | message: Literal {
  not_organizer        | 403         | "Only the meet's organizer may do that."
  same_referee         | 400         | "The three referees have to be different people."
  no_such_lifter       | 404         | "No lifter in this meet has that lot."
  lot_taken            | 409         | "Another lifter drew that lot."
  meet_full            | 409         | "The meet can't take any more lifters."
  too_many_lifters     | 409         | "You have too many lifters across your meets."
  not_coach            | 403         | "Only the lifter's coach may do that."
  not_next_attempt     | 409         | "That isn't the lifter's next attempt."
  no_changes_left      | 409         | "This attempt has had all the changes that it allows."
  below_bar            | 409         | "A heavier weight has already been called in this lift."
  too_late             | 409         | "It's too late in the countdown to set this attempt's weight."
  not_marshal          | 403         | "Only the marshal may do that."
  call_open            | 409         | "The attempt that was called hasn't been decided."
  openers_missing      | 409         | "A lifter hasn't declared their first attempt at this lift."
  nobody_to_call       | 409         | "Nobody has an attempt left."
  entries_closed       | 409         | "The lifting has begun."
  verdict_given        | 409         | "You've already given a different verdict on this attempt."
  all_verdicts_in      | 409         | "This attempt already has three verdicts."
  seat_judged          | 409         | "Your seat has already given its verdict on this attempt."
  not_referee          | 403         | "Only a referee may do that."
  not_called           | 409         | "That attempt hasn't been called."
  wrong_weight         | 409         | "That isn't the attempt's weight."
  no_attempts_left     | 409         | "The lifter has no attempts left at this lift."
  being_judged         | 409         | "The referees have begun to judge the lifter's attempt."
  not_coach_or_marshal | 403         | "Only the lifter's coach or the marshal may do that."
  not_withdrawn        | 409         | "The lifter isn't withdrawn from this lift."
  withdrawal_stands    | 409         | "This withdrawal can't be taken back."
}

pub fn Refusal.to_error(self) -> error.Error { error.new(@status, "{@message}", code: "{self}") }
