// How tickets look in replies.
import json { Json }
import ./state { State }
import ./ticket { Status }

// A ticket as its holder sees it. No other reply has its id.
pub data HeldTicket { id: Text, number: Int, errand: Text, status: Text, issued_at: Moment }
pub HeldTicket is Json { writes_null = true }

fn status_name(status: Status) -> Str {
  match status {
    :waiting => "waiting"
    :closed(outcome) => outcome.name
  }
}

pub fn held_ticket(state: State, number: Int) -> HeldTicket {
  ticket = state.ticket(number)
  HeldTicket {
    id: ticket.id,
    number,
    errand: ticket.errand,
    status: status_name(ticket.status),
    issued_at: ticket.issued_at,
  }
}
