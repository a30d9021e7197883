// What customers and clerks do to the queue. Each of these is given the time, and uses no port.
import error
import ./state { Counter, State }
import ./ticket { Ticket }

const max_in_line = 1000

pub fn require_errand(state: State, errand: Str) {
  if not state.errands.has(errand) {
    fail error.new(422, "There's no such errand.", code: "unknown_errand")
  }
}

// Issues a walk-in's ticket, and returns its number.
pub fn walk_in(edit state: State, id: Str, errand: Str, now: Moment) -> Int {
  require_errand(state, errand)
  if state.tickets.all_by(it => it.in_line).count() >= max_in_line {
    fail error.conflict("The queue is full.", code: "queue_full")
  }

  state.last_number += 1
  state.tickets.insert(state.last_number, Ticket { id, errand, issued_at: now })
  state.last_number
}

// The holder of the ticket with this id gives up their place.
pub fn leave(edit state: State, id: Str) {
  (number, ticket) = error.found(state.tickets.find(it => it.id, id))
  if not ticket.is_in_line() {
    fail error.conflict("That ticket isn't waiting.", code: "not_waiting")
  }

  state.tickets.put(number, Ticket { ..ticket, status: :closed(:left) })
}

pub fn open_counter(edit state: State, name: Str, take counter: Counter) {
  for errand in counter.errands { require_errand(state, errand) }
  state.counters.put(name, counter)
}

pub fn close_counter(edit state: State, name: Str) { state.counters.remove(name) }
