// Why a pour may refuse what it's asked. A case's name is the error's code in the API.
import error

pub table Refusal    | status: u16 | message: Literal {
  no_such_load       | 404         | "This pour has no load with that number."
  no_such_patch      | 404         | "This pour has no such zone and layer."
  batched_in_future  | 400         | "A load can't have been batched after it arrived."
  batched_too_early  | 400         | "A load can't have been batched before the year 0."
  duplicate_ticket   | 409         | "A load with that ticket has already been delivered."
  already_approved   | 409         | "This load has already been approved."
  rejected           | 409         | "This load has been rejected."
  expired            | 409         | "This load has expired."
  more_than_waiting  | 409         | "That's more than is waiting in this load."
  no_change          | 409         | "This load already has those liters."
  less_than_used     | 409         | "That's less than has been placed and discarded from this load."
  untested           | 409         | "A tester has to approve this load first."
  load_empty         | 409         | "Nothing is waiting in this load."
  report_awaited     | 409         | "This load or patch has an assignment that has to be reported first."
  no_such_assignment | 409         | "That isn't this load's open assignment."
  more_than_assigned | 409         | "That's more than was assigned."
  pour_complete      | 409         | "Every patch is full."
  pour_stopped       | 409         | "The engineer has stopped this pour."
  needs_decision     | 409         | "An overdue patch, rejected concrete or a volume in doubt holds a zone. The engineer has to decide."
  not_overdue        | 409         | "That patch isn't past its time limit."
  rise_limit         | 409         | "The concrete would rise too fast. The pour's status says when to go on."
  zones_in_use       | 409         | "Every zone that needs concrete has another truck at it."
  not_rejected       | 409         | "This load hasn't been rejected."
  nothing_placed     | 409         | "None of this load is in the pier."
  already_accepted   | 409         | "This load has already been accepted."
  already_full       | 409         | "That patch is already full."
  less_than_placed   | 409         | "That's less than is already in the patch."
  clock_behind       | 409         | "The server's clock is more than a minute behind this pour's last change."
  record_full        | 409         | "This pour's record has reached its size limit."
}

pub fn Refusal.to_error(self) -> error.Error { error.new(@status, "{@message}", code: "{self}") }
