// One customer's ticket, and the steps that it may take.

pub data Call { counter: Text, at: Moment }
pub type Outcome = served | left
pub type Status = waiting | first_call(Call) | closed(Outcome)

// Staff and the board know a ticket by its number, which is its key. `id` is the holder's secret.
pub data Ticket { id: Text, errand: Text, issued_at: Moment, status: Status = :waiting }

pub fn Ticket.is_in_line(self) -> Bool { @status is :waiting }

// The call that the holder is answering, or has answered and is being served.
pub fn Ticket.current_call(self) -> Call? {
  match @status {
    :first_call(call) => call
    :waiting | :closed(_) => none
  }
}

pub fn Ticket.call(edit self, take call: Call) {
  require @is_in_line()

  @status = :first_call(call)
}
