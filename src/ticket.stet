// One customer's ticket, and the steps that it may take.

pub type Outcome = left
pub type Status = waiting | closed(Outcome)

// Staff and the board know a ticket by its number, which is its key. `id` is the holder's secret.
pub data Ticket { id: Text, errand: Text, issued_at: Moment, status: Status = :waiting }

pub fn Ticket.is_in_line(self) -> Bool { @status is :waiting }
