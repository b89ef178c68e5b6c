// The reasons why the desk turns a request down. A case's name is the error code that clients see.
import error

pub table Refusal  | status: u16 | message: Literal {
  not_organizer    | 403         | "Only the meet's organizer may do that."
  same_referee     | 400         | "The three referees have to be different people."
  no_such_lifter   | 404         | "No lifter in this meet has that lot."
  lot_taken        | 409         | "Another lifter drew that lot."
  meet_full        | 409         | "The meet can't take any more lifters."
  not_coach        | 403         | "Only the lifter's coach may do that."
  not_next_attempt | 409         | "That isn't the lifter's next attempt."
  no_changes_left  | 409         | "This attempt has had all the changes that it allows."
}

pub fn Refusal.to_error(self) -> error.Error { error.new(@status, "{@message}", code: "{self}") }
