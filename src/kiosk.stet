// Issues tickets to walk-ins, and to the holders of bookings as they check in.
import error
import ./appointment { Appointment }
import ./bookings
import ./catalog
import ./forecast { Prospect }
import ./state { State }
import ./ticket { Ticket }

// Walk-ins can fill only half of the line, so they can't lock out an appointment.
const max_in_line = 2000
const max_in_line_for_walk_ins = 1000

// A new ticket's number, and what its holder is told.
pub type Issued = (Int, Prospect)

// Whether the ticket is stored as the newest, under this id and with the wait that its holder was
// told.
pub spec fn is_newest_ticket(state: State, id: Str, now: Moment, issued: Issued) -> Bool {
  state.tickets.row(issued.0) is some(ticket)
    and issued.0 == state.last_number
    and ticket.id == id
    and ticket.issued_at == now
    and ticket.estimated_seconds == issued.1.wait_seconds
}

// Whether the errand is offered, and fewer than `limit` people are in line.
pub spec fn has_room(state: State, errand: Str, limit: Int) -> Bool {
  state.errands.row(errand) is not none and state.tickets.all_by(it => it.in_line).count() < limit
}

fn require_room(state: State, errand: Str, limit: Int) {
  catalog.require_errand(state, errand)
  if state.tickets.all_by(it => it.in_line).count() >= limit {
    fail error.conflict("The queue is full.", code: "queue_full")
  }
}

// Puts a new ticket in line, and returns its number.
fn join_line(edit state: State, take ticket: Ticket) -> Int {
  state.last_number += 1
  state.tickets.insert(state.last_number, ticket)
  state.last_number
}

// Saves a new ticket's estimate with it. This has to be the last thing that a change does, so that
// the forecast sees the state that a look-up will.
fn save_estimate(edit state: State, number: Int) -> Prospect {
  spec before = state
  ticket = state.ticket(number)
  prospect =
    forecast.prospect(state, number, ticket.issued_at) else panic("a new ticket is in line")
  state.tickets.put(number, Ticket { ..ticket, estimated_seconds: prospect.wait_seconds })
  proof forecast.same_prospect(before, state, number, before.ticket(number).issued_at)
  prospect
}

// Whether no hours are set, or we're open and a wait of that long would end before we close.
pub spec fn ends_before_closing(state: State, now: Moment, wait_seconds: Int?) -> Bool {
  calendar = state.calendar() else return true
  calendar.closes_at(now) is some(closing)
    and wait_seconds is some(wait)
    and now + Duration.from_seconds(wait) < closing
}

// When we close today, or none if no hours are set. It fails if we're closed now.
fn closing_time(state: State, now: Moment) -> Moment? {
  calendar = try state.calendar()
  calendar.closes_at(now) else fail error.conflict("We're closed.", code: "closed")
}

fn is_called_before(prospect: Prospect, now: Moment, closing: Moment) -> Bool {
  prospect.wait_seconds is some(wait) and now + Duration.from_seconds(wait) < closing
}

// With `anyway`, they take a ticket even if it's unlikely to be called today.
pub fn walk_in(
  edit state: State,
  id: Str,
  errand: Str,
  now: Moment,
  anyway: Bool = false,
) -> Issued {
  // They're told what a look-up would tell them once the change is complete.
  claim if succeeds and forecast.prospect(state, result.0, now) returns found { found == result.1 }
  claim if succeeds { is_newest_ticket(state, id, now, result) }
  claim if succeeds {
    has_room(old state, errand, 1000) and (old state).is_open(now)
  }

  claim if succeeds and not anyway { ends_before_closing(old state, now, result.1.wait_seconds) }

  // Nor do they take a chance on a counter that was forgotten.
  claim if succeeds and not anyway and (old state).calendar() is not none {
    any name: Text {
      (old state).is_working(name, now)
        and (old state).counters.row(name) is some(counter)
        and counter.errands.has(errand)
    }
  }

  // While we're open and have room, only someone who would rather not take a chance is refused.
  claim if fails and has_room(old state, errand, 1000) and (old state).is_open(now) {
    not anyway
      and (old state).calendar() is not none
      and (not (old state).has_working_counter_for(errand, now)
        or (if forecast.prospect(state, state.last_number, now) returns found {
          not ends_before_closing(old state, now, found?.wait_seconds)
        }))
  }

  require_room(state, errand, max_in_line_for_walk_ins)
  closing = closing_time(state, now)
  deadline = if anyway { none } else { closing }
  if deadline is not none and not state.has_working_counter_for(errand, now) {
    fail error.conflict("No open counter handles that errand.", code: "no_counter")
  }

  // It takes a place in line to get an estimate, so the last refusal relies on the store to undo
  // the change.
  number = join_line(edit state, Ticket { id, errand, issued_at: now })
  prospect = save_estimate(edit state, number)
  if deadline is some(at) and not is_called_before(prospect, now, at) {
    fail error.conflict("You're unlikely to be called before we close.", code: "unlikely_today")
  }

  (number, prospect)
}

pub fn check_in(edit state: State, appointment_id: Str, ticket_id: Str, now: Moment) -> Issued {
  // They're told what a look-up would tell them once the change is complete.
  claim if succeeds and forecast.prospect(state, result.0, now) returns found { found == result.1 }
  claim if succeeds { is_newest_ticket(state, ticket_id, now, result) }

  // A holder who comes in time is only refused by a full line, or if they've already checked in.
  claim succeeds
    == ((old state).appointments.row(appointment_id) is some(booking)
      and booking.ticket is none
      and booking.at - 1h <= now <= booking.at + 15m
      and has_room(old state, booking.errand, 2000))

  // Their ticket has the booking's errand and time, and the booking is used up.
  claim if succeeds and (old state).appointments.row(appointment_id) is some(booking) {
    state.tickets.row(result.0) is some(issued)
      and issued.errand == booking.errand
      and issued.appointment == booking.at
      and state.appointments.row(appointment_id) == Appointment { ..booking, ticket: result.0 }
  }

  booked = bookings.not_checked_in(state, appointment_id)
  if now < booked.at - appointment.max_early {
    fail error.conflict("Check-in opens an hour before the appointment.", code: "too_early")
  }

  if now > booked.at + appointment.max_late {
    fail error.conflict("That appointment has passed. Take a walk-in ticket.", code: "too_late")
  }

  require_room(state, booked.errand, max_in_line)
  ticket = Ticket { id: ticket_id, errand: booked.errand, appointment: booked.at, issued_at: now }
  number = join_line(edit state, ticket)
  state.appointments.put(appointment_id, Appointment { ..booked, ticket: number })
  (number, save_estimate(edit state, number))
}
