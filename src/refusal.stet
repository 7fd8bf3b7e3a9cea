// Why a pour may refuse what it's asked. A case's name is the error's code in the API.
import error

pub table Refusal   | status: u16 | message: Literal {
  no_such_load      | 404         | "This pour has no load with that number."
  batched_in_future | 400         | "A load can't have been batched after it arrived."
  duplicate_ticket  | 409         | "A load with that ticket has already been delivered."
  already_approved  | 409         | "This load has already been approved."
  rejected          | 409         | "This load has been rejected."
  expired           | 409         | "This load has expired."
  more_than_waiting | 409         | "That's more than is waiting in this load."
  record_full       | 409         | "This pour's record has reached its size limit."
}

pub fn Refusal.to_error(self) -> error.Error { error.new(@status, "{@message}", code: "{self}") }
