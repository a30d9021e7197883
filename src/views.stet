// How tickets look in replies.
import error
import format { Flat }
import json { Json }
import ./forecast { Prospect }
import ./state { State }
import ./ticket { Status }

pub data TicketView {
  number: Int,
  errand: Text,
  status: Text,
  counter: Text?,
  issued_at: Moment,
  appointment_at: Moment?,
}

pub TicketView is Json { writes_null = true }

// A ticket as its holder sees it. No other reply has its id.
pub data HeldTicket {
  id: Text,
  ticket: Flat<TicketView>,
  place: Int?,
  estimated_wait_seconds: Int?,
}

pub HeldTicket is Json { writes_null = true }

fn status_name(status: Status) -> Str {
  match status {
    :waiting => "waiting"
    :first_call(_) => "called"
    :missed_once(_) => "missed_once"
    :second_call(_) => "called_again"
    :closed(outcome) => outcome.name
  }
}

pub fn ticket(state: State, number: Int) -> TicketView {
  stored = state.ticket(number)
  TicketView {
    number,
    errand: stored.errand,
    status: status_name(stored.status),
    counter: stored.current_call()?.counter,
    issued_at: stored.issued_at,
    appointment_at: stored.appointment,
  }
}

// `prospect` is none for a ticket that's no longer in line.
pub fn held_ticket(state: State, number: Int, prospect: Prospect?) -> HeldTicket {
  HeldTicket {
    id: state.ticket(number).id,
    ticket: Flat(ticket(state, number)),
    place: prospect?.place,
    estimated_wait_seconds: prospect?.wait_seconds,
  }
}

// What the holder of the ticket with this id sees.
pub fn look_up(state: State, id: Str, clock: Moment) -> HeldTicket {
  claim succeeds == any number: Int { state.tickets.row(number)?.id == id }

  (number, _) = error.found(state.tickets.find(it => it.id, id))
  held_ticket(state, number, forecast.prospect(state, number, state.time_at(clock)))
}

// Whether the stored ticket, which the reports read, has the id and the wait that are printed on
// this one.
pub spec fn matches_stored(state: State, printed: HeldTicket) -> Bool {
  state.tickets.row(printed.ticket.value.number) is some(stored)
    and stored.id == printed.id
    and stored.estimated_seconds == printed.estimated_wait_seconds
}
