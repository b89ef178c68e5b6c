// The reasons why the desk turns a request down. A case's name is the error code that clients see.
import error

pub table Refusal | status: u16 | message: Literal {
  not_organizer   | 403         | "Only the meet's organizer may do that."
  same_referee    | 400         | "The three referees have to be different people."
}

pub fn Refusal.to_error(self) -> error.Error { error.new(@status, "{@message}", code: "{self}") }
