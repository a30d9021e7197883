// What customers and clerks do to the queue. Each of these is given the time, and uses no port.
import error
import ./appointment { Appointment }
import ./bookings
import ./catalog
import ./dispatch
import ./floor { Floor }
import ./forecast { Prospect }
import ./plan
import ./state { Counter, State }
import ./ticket { Call, Ticket }
import ./turns

// Walk-ins can fill only half of the line, so they can't lock out an appointment.
const max_in_line = 2000
const max_in_line_for_walk_ins = 1000

// A new ticket's number, and what its holder is told.
pub type Issued = (Int, Prospect)

// Whether the ticket is stored as the newest, under this id and with the wait that its holder was
// told.
pub spec fn is_saved(state: State, id: Str, now: Moment, issued: Issued) -> Bool {
  state.tickets.row(issued.0) is some(ticket)
    and issued.0 == state.last_number
    and ticket.id == id
    and ticket.issued_at == now
    and ticket.estimated_seconds == issued.1.wait_seconds
}

// Whether the errand is offered, and fewer than `limit` people are in line.
pub spec fn has_room(state: State, errand: Str, limit: Int) -> Bool {
  state.errands.row(errand) is not none and state.tickets.all_by(it => it.in_line).count() < limit
}

// Puts a new ticket in line, and returns its number.
fn join_line(edit state: State, take ticket: Ticket) -> Int {
  catalog.require_errand(state, ticket.errand)
  limit = if ticket.appointment is none { max_in_line_for_walk_ins } else { max_in_line }
  if state.tickets.all_by(it => it.in_line).count() >= limit {
    fail error.conflict("The queue is full.", code: "queue_full")
  }

  state.last_number += 1
  state.tickets.insert(state.last_number, ticket)
  state.last_number
}

// Saves a new ticket's estimate with it. This has to be the last thing that a change does, so that
// the forecast sees the state that a look-up will.
fn save_estimate(edit state: State, number: Int) -> Issued {
  spec before = state
  ticket = state.ticket(number)
  prospect =
    forecast.prospect(state, number, ticket.issued_at) else panic("a new ticket is in line")
  state.tickets.put(number, Ticket { ..ticket, estimated_seconds: prospect.wait_seconds })
  proof forecast.same_prospect(before, state, number, before.ticket(number).issued_at)
  (number, prospect)
}

// Whether no hours are set, or we're open and a wait of that long would end before we close.
pub spec fn ends_before_closing(state: State, now: Moment, wait_seconds: Int?) -> Bool {
  calendar = state.calendar() else return true
  calendar.closes_at(now) is some(closing)
    and wait_seconds is some(wait)
    and now + Duration.from_seconds(wait) < closing
}

// With `anyway`, they take a ticket even if it's unlikely to be called today. It takes a place in
// line to get an estimate, so a refusal relies on the store to undo the change.
pub fn walk_in(
  edit state: State,
  id: Str,
  errand: Str,
  now: Moment,
  anyway: Bool = false,
) -> Issued {
  // They're told what a look-up would tell them once the change is complete.
  claim if succeeds and forecast.prospect(state, result.0, now) returns found { found == result.1 }
  claim if succeeds { is_saved(state, id, now, result) }
  claim if succeeds {
    has_room(old state, errand, 1000) and (old state).is_open(now)
  }

  claim if succeeds and not anyway { ends_before_closing(old state, now, result.1.wait_seconds) }

  // Nor do they take a chance on a counter that was forgotten.
  claim if succeeds and not anyway and (old state).calendar() is not none {
    any name: Text {
      (old state).is_working(name, now)
        and (old state).counters.row(name) is some(counter)
        and counter.errands.has(errand)
    }
  }

  // While we're open and have room, only someone who would rather not take a chance is refused.
  claim if fails and has_room(old state, errand, 1000) and (old state).is_open(now) {
    not anyway
      and (old state).calendar() is not none
      and (not (old state).has_working_counter_for(errand, now)
        or (if forecast.prospect(state, state.last_number, now) returns found {
          not ends_before_closing(old state, now, found?.wait_seconds)
        }))
  }

  has_counter = state.has_working_counter_for(errand, now)
  number = join_line(edit state, Ticket { id, errand, issued_at: now })
  calendar = state.calendar() else return save_estimate(edit state, number)
  closing = calendar.closes_at(now) else fail error.conflict("We're closed.", code: "closed")
  if anyway { return save_estimate(edit state, number) }
  if not has_counter {
    fail error.conflict("No open counter handles that errand.", code: "no_counter")
  }

  issued = save_estimate(edit state, number)
  if issued.1.wait_seconds is some(wait) and now + Duration.from_seconds(wait) < closing {
    return issued
  }

  fail error.conflict("You're unlikely to be called before we close.", code: "unlikely_today")
}

pub fn check_in(edit state: State, appointment_id: Str, ticket_id: Str, now: Moment) -> Issued {
  // They're told what a look-up would tell them once the change is complete.
  claim if succeeds and forecast.prospect(state, result.0, now) returns found { found == result.1 }
  claim if succeeds { is_saved(state, ticket_id, now, result) }

  // A holder who comes in time is only refused by a full line, or if they've already checked in.
  claim succeeds
    == ((old state).appointments.row(appointment_id) is some(booking)
      and booking.ticket is none
      and booking.at - 1h <= now <= booking.at + 15m
      and has_room(old state, booking.errand, 2000))

  // Their ticket has the booking's errand and time, and the booking is used up.
  claim if succeeds and (old state).appointments.row(appointment_id) is some(booking) {
    state.tickets.row(result.0) is some(issued)
      and issued.errand == booking.errand
      and issued.appointment == booking.at
      and state.appointments.row(appointment_id) == Appointment { ..booking, ticket: result.0 }
  }

  booked = bookings.not_checked_in(state, appointment_id)
  if now < booked.at - appointment.max_early {
    fail error.conflict("Check-in opens an hour before the appointment.", code: "too_early")
  }

  if now > booked.at + appointment.max_late {
    fail error.conflict("That appointment has passed. Take a walk-in ticket.", code: "too_late")
  }

  ticket = Ticket { id: ticket_id, errand: booked.errand, appointment: booked.at, issued_at: now }
  number = join_line(edit state, ticket)
  state.appointments.put(appointment_id, Appointment { ..booked, ticket: number })
  save_estimate(edit state, number)
}

// The holder of the ticket with this id gives up their place.
pub fn leave(edit state: State, id: Str) {
  // It takes a ticket's own id to give it up, and that's enough while it's in line.
  claim every number: Int {
    if (old state).tickets.row(number) is some(was) and was.id == id and was.is_in_line() {
      succeeds and state.tickets.row(number) == Ticket { ..was, status: :closed(:left) }
    } else {
      state.tickets.row(number) == (old state).tickets.row(number)
    }
  }

  (number, ticket) = error.found(state.tickets.find(it => it.id, id))
  if not ticket.is_in_line() {
    fail error.conflict("That ticket isn't waiting.", code: "not_waiting")
  }

  state.tickets.put(number, Ticket { ..ticket, status: :closed(:left) })
}

// Closes the tickets that are still waiting for a first call, as at the end of the day, and returns
// how many. Those who are owed a second call keep it.
pub fn clear(edit state: State) -> Int {
  // No other ticket changes.
  claim every number: Int {
    state.tickets.row(number) == (old state).tickets.row(number)
      or ((old state).tickets.row(number) is some(was)
        and was.status is :waiting
        and state.tickets.row(number) == Ticket { ..was, status: :closed(:turned_away) })
  }

  var turned_away = 0
  for (number, ticket) in state.tickets.all_by(it => it.in_line).to_list() {
    if ticket.status is not :waiting { continue }
    state.tickets.put(number, Ticket { ..ticket, status: :closed(:turned_away) })
    turned_away += 1
  }

  turned_away
}

pub fn open_counter(edit state: State, name: Str, take counter: Counter) {
  for errand in counter.errands { catalog.require_errand(state, errand) }
  state.counters.put(name, counter)
}

fn require_free(state: State, counter: Str) {
  if state.number_at(counter) is not none {
    fail error.conflict("That counter still has a customer.", code: "counter_busy")
  }
}

pub fn close_counter(edit state: State, name: Str) {
  require_free(state, name)
  state.counters.remove(name)
}

// Closes those of a clerk's counters that have no customer, so that estimates stop counting on
// them.
pub fn close_free_counters(edit state: State, clerk: Str) {
  claim every name: Text {
    state.counters.row(name) == (old state).counters.row(name)
      or state.tickets.rows_with(it => it.at_counter, name).size() == 0
  }

  for (name, counter) in state.counters.all().to_list() {
    if counter.clerk == clerk and state.number_at(name) is none { state.counters.remove(name) }
  }
}

// `called` has a ticket's number, and `held` the time of the appointment that needs the counter.
pub type Next = called(Int) | held(Moment) | nobody

// Calls the next customer to an open counter.
pub fn call_next(edit state: State, counter: Str, now: Moment) -> Next {
  claim fails == ((old state).number_at(counter) is not none)

  // The answer is this counter's decision on the floor as it's stored. So all that's proved of
  // those two holds here, such as that a walk-in leaves counters for the appointments.
  claim if succeeds and Floor.of(old state, now, now) returns stored {
    any asking, each in stored.desks {
      each.name == counter
        and (if dispatch.decide(stored, asking, now) returns decision {
          match decision {
            :call(position) =>
              result is :called(number) and stored.line.get(position)?.number == number
            :hold(until) => result == :held(until)
            :nobody => result is :nobody
          }
        })
    }
  }

  // Whoever is called was ready for it, and their ticket is the only one that changes.
  claim if succeeds {
    match result {
      :called(number) => turns.is_ready(old state, number, counter, now)
        and turns.was_called(old state, state, number, Call { counter, at: now })
        and state.tickets.differs_only_at(old state.tickets, number)
      :held(_) | :nobody => identical(state, old state)
    }
  }

  // Someone who is ready for a call, whether their first or their second, gets it unless someone
  // who is ahead of them does, or an appointment is in their way.
  claim if succeeds {
    every mine: Int {
      if turns.is_ready(old state, mine, counter, now) {
        result is not :nobody
          and ((result is :called(number) and turns.is_ahead(old state, number, mine, now))
            or turns.may_be_passed_over(old state, mine, counter, now))
      }
    }
  }

  // Even then, no later walk-in for the same errand is called.
  claim if succeeds and result is :called(number) {
    every mine: Int {
      if turns.is_ready(old state, mine, counter, now)
          and turns.are_alike(old state, number, mine) {
        number <= mine
      }
    }
  }

  // So a walk-in's call leaves nobody in line who has been overtaken.
  claim if succeeds and result is :called(number) {
    every other: Int { not turns.is_overtaken(state, other, number, counter, now) }
  }

  require_free(state, counter)
  floor = Floor.of(state, now, until: now)
  desk = floor.desks.find_where(each => each.name == counter) else panic("the counter is open")

  // An appointment on the floor that this desk handles is a stored one that the counter handles.
  prove every each in floor.line {
    every end: Moment {
      if each.appointment is some(at) and at < end and floor.desks[desk].handles[each.errand] {
        turns.has_appointment(state, counter, now, end)
      }
    }
  }

  // So a walk-in whom the decision keeps waiting for one may be passed over.
  prove every each in floor.line {
    if each.appointment is none
        and plan.is_needed_before(floor, desk, now, none, now + floor.takes[each.errand]) {
      turns.may_be_passed_over(state, each.number, counter, now)
    }
  }

  // Whoever is ready by their stored ticket is someone on the floor whom this desk can call.
  prove every mine: Int {
    if turns.is_ready(state, mine, counter, now) {
      any each in floor.line {
        each.number == mine
          and each.is_holder(state, now)
          and dispatch.can_call(floor, desk, now, each)
      }
    }
  }

  // Each errand has just one index.
  prove every a in floor.line {
    every b in floor.line {
      if a.is_holder(state, now)
          and b.is_holder(state, now)
          and turns.are_alike(state, a.number, b.number) {
        a.errand == b.errand
      }
    }
  }

  number = match dispatch.decide(floor, desk, now) {
    :call(position) => floor.line[position].number
    :hold(until) => return :held(until)
    :nobody => return :nobody
  }

  var ticket = state.ticket(number)
  ticket.call(Call { counter, at: now })
  state.tickets.put(number, ticket)
  :called(number)
}

// Gives a walk-in who missed a call their second one now, at an open counter. They go ahead of
// other walk-ins, but not of appointments.
pub fn recall(edit state: State, counter: Str, number: Int, now: Moment) {
  claim if fails { identical(state, old state) }

  // It's their second call, made here and now, and nothing else changes.
  claim if succeeds {
    turns.is_recallable(old state, number, counter)
      and (old state).tickets.row(number) is some(was)
      and was.status is :missed_once(missed_at)
      and state.tickets.row(number) == Ticket {
        ..was,
        status: :second_call(Call { counter, at: now }),
        first_missed_at: min(missed_at, now),
      }
      and state.tickets.differs_only_at(old state.tickets, number)
      and identical(state, State { ..old state, tickets: state.tickets })
  }

  // It never takes a counter from someone who is due, and it leaves enough for those to come.
  claim if succeeds { not turns.is_anyone_due(old state, counter, now) }
  claim if succeeds and Floor.of(old state, now, now) returns stored {
    any asking, desk in stored.desks {
      desk.name == counter and any each in stored.line {
        each.number == number
          and plan.can_spare(stored, asking, now, none, now + stored.takes[each.errand])
      }
    }
  }

  // Only an appointment stands in its way, however lately they missed and whoever else is waiting.
  claim if fails
      and turns.is_recallable(old state, number, counter)
      and not turns.is_anyone_due(old state, counter, now)
      and Floor.of(old state, now, now) returns stored {
    any asking, desk in stored.desks {
      desk.name == counter and any each in stored.line {
        each.number == number
          and plan.is_needed_before(stored, asking, now, none, now + stored.takes[each.errand])
      }
    }
  }

  require_free(state, counter)
  if state.tickets.get(number)
      is not some(Ticket { appointment: none, status: :missed_once(_), .. }) {
    fail error.conflict("That isn't a walk-in who is owed a second call.", code: "not_missed")
  }

  var ticket = state.ticket(number)
  if not state.counter(counter).errands.has(ticket.errand) {
    fail error.conflict("This counter doesn't handle that ticket's errand.", code: "wrong_errand")
  }

  floor = Floor.of(state, now, until: now)
  desk = floor.desks.find_where(each => each.name == counter) else panic("the counter is open")
  customer = floor.line.first_where(each => each.number == number) else panic("they're in line")
  match dispatch.obstacle(floor, desk, now, customer.errand) {
    some(:due) =>
      fail error.conflict("An appointment is due, and goes first.", code: "appointment_due")
    some(:needed) => fail error.conflict(
      "An appointment needs this counter before they'd be done.",
      code: "counter_needed",
    )
    none => {}
  }

  ticket.call(Call { counter, at: now })
  state.tickets.put(number, ticket)
}

// A clerk's report names the ticket, so that one which is sent twice can't end the next customer's.
fn ticket_at(state: State, counter: Str, number: Int) -> Ticket {
  if state.number_at(counter) != number {
    fail error.conflict("That ticket isn't at this counter.", code: "not_at_counter")
  }

  state.ticket(number)
}

pub fn finish(edit state: State, counter: Str, number: Int, now: Moment) {
  ticket = ticket_at(state, counter, number)
  call = ticket.current_call() else panic("a ticket that's at a counter has been called")
  var errand = state.errand(ticket.errand)
  errand.learn(now - call.at)
  state.put_errand(ticket.errand, errand, now)
  state.tickets.put(number, Ticket { ..ticket, status: :closed(:served) })
}

pub fn miss(edit state: State, counter: Str, number: Int, now: Moment) {
  // The ticket that's at the counter is only refused within two minutes of its first miss. So
  // however the clock is set back, that's for four minutes at most.
  claim fails
    == ((old state).number_at(counter) != number
      or ((old state).tickets.row(number)?.first_missed_at is some(at)
        and at - 2m <= now < at + 2m))
  claim if fails { identical(state, old state) }

  // A first miss puts the ticket back in line, and starts the time that they have to come back.
  claim if succeeds and (old state).tickets.row(number)?.status is some(:first_call(_)) {
    state.tickets.row(number)?.status == :missed_once(now)
  }

  var ticket = ticket_at(state, counter, number)
  if ticket.time_left(now) is some(left) {
    seconds = left.round_up(1s).seconds()
    fail error.conflict("They may still come back. Seconds left: {seconds}.", code: "too_soon")
  }

  ticket.miss(now)
  state.tickets.put(number, ticket)
}
