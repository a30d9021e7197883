// A counter calls or recalls a customer, and then reports a finish or a miss.
part proofs/calls

import error
import ./counters
import ./dispatch
import ./floor { Floor }
import ./plan
import ./state { Service, State }
import ./ticket { Call, Ticket }
import ./turns

// `called` has a ticket's number, and `held` the time of the appointment that needs the counter.
pub type Next = called(Int) | held(Moment) | nobody

// Calls the next customer to an open counter.
pub fn call_next(edit state: State, counter: Str, now: Moment) -> Next {
  claim fails == ((old state).number_at(counter) is not none)

  // The answer is this counter's decision on the floor as it's stored. So all that's proved of
  // those two holds here, such as that a walk-in leaves counters for the appointments.
  claim if succeeds and Floor.of(old state, now, now) returns stored {
    any asking, each in stored.desks {
      each.name == counter
        and (if dispatch.decide(stored, asking, now) returns decision {
          match decision {
            :call(position) =>
              result is :called(number) and stored.line.get(position)?.number == number
            :hold(until) => result == :held(until)
            :nobody => result is :nobody
          }
        })
    }
  }

  // Whoever is called was ready for it, and their ticket is the only one that changes.
  claim if succeeds {
    match result {
      :called(number) => turns.is_ready(old state, number, counter, now)
        and turns.was_called(old state, state, number, Call { counter, at: now })
        and state.tickets.differs_only_at(old state.tickets, number)
      :held(_) | :nobody => identical(state, old state)
    }
  }

  // Someone who is ready for a call, whether their first or their second, gets it unless someone
  // who is ahead of them does, or an appointment is in their way.
  claim if succeeds {
    every mine: Int {
      if turns.is_ready(old state, mine, counter, now) {
        result is not :nobody
          and ((result is :called(number) and turns.is_ahead(old state, number, mine, now))
            or turns.may_be_passed_over(old state, mine, counter, now))
      }
    }
  }

  // Even then, no later walk-in for the same errand is called.
  claim if succeeds and result is :called(number) {
    every mine: Int {
      if turns.is_ready(old state, mine, counter, now)
          and turns.are_alike(old state, number, mine) {
        number <= mine
      }
    }
  }

  // So a walk-in's call leaves nobody in line who has been overtaken.
  claim if succeeds and result is :called(number) {
    every other: Int { not turns.is_overtaken(state, other, number, counter, now) }
  }

  counters.require_free(state, counter)
  floor = Floor.of(state, now, until: now)
  desk = floor.desk_of(counter)
  proof floor_agrees_with_turns(state, counter, now, floor, desk)
  number = match dispatch.decide(floor, desk, now) {
    :call(position) => floor.line[position].number
    :hold(until) => return :held(until)
    :nobody => return :nobody
  }

  save_call(edit state, number, Call { counter, at: now })
  :called(number)
}

// It's inline so that the proofs of its callers, and of the store's rules, follow the edit.
inline fn save_call(edit state: State, number: Int, take call: Call) {
  var ticket = state.ticket(number)
  ticket.call(call)
  state.tickets.put(number, ticket)
}

// Gives a walk-in who missed a call their second one now, at an open counter. They go ahead of
// other walk-ins, but not of appointments.
pub fn recall(edit state: State, counter: Str, number: Int, now: Moment) {
  claim if fails { identical(state, old state) }

  // It's their second call, made here and now, and nothing else changes.
  claim if succeeds {
    turns.is_recallable(old state, number, counter)
      and (old state).tickets.row(number) is some(was)
      and was.status is :missed_once(missed_at)
      and state.tickets.row(number) == Ticket {
        ..was,
        status: :second_call(Call { counter, at: now }),
        first_missed_at: min(missed_at, now),
      }
      and state.tickets.differs_only_at(old state.tickets, number)
      and identical(state, State { ..old state, tickets: state.tickets })
  }

  // It never takes a counter from someone who is due, and it leaves enough for those to come.
  claim if succeeds { not turns.is_anyone_due(old state, counter, now) }
  claim if succeeds and Floor.of(old state, now, now) returns stored {
    any asking, desk in stored.desks {
      desk.name == counter and any each in stored.line {
        each.number == number
          and plan.can_spare(stored, asking, now, none, now + stored.takes[each.errand])
      }
    }
  }

  // Only an appointment stands in its way, however lately they missed and whoever else is waiting.
  claim if fails
      and turns.is_recallable(old state, number, counter)
      and not turns.is_anyone_due(old state, counter, now)
      and Floor.of(old state, now, now) returns stored {
    any asking, desk in stored.desks {
      desk.name == counter and any each in stored.line {
        each.number == number
          and plan.is_needed_before(stored, asking, now, none, now + stored.takes[each.errand])
      }
    }
  }

  counters.require_free(state, counter)
  if state.tickets.get(number)
      is not some(Ticket { appointment: none, status: :missed_once(_), .. }) {
    fail error.conflict("That isn't a walk-in who is owed a second call.", code: "not_missed")
  }

  if not state.counter(counter).errands.has(state.ticket(number).errand) {
    fail error.conflict("This counter doesn't handle that ticket's errand.", code: "wrong_errand")
  }

  floor = Floor.of(state, now, until: now)
  desk = floor.desk_of(counter)
  customer = floor.line.first_where(each => each.number == number) else panic("they're in line")
  match dispatch.obstacle(floor, desk, now, customer.errand) {
    some(:due) =>
      fail error.conflict("An appointment is due, and goes first.", code: "appointment_due")
    some(:needed) => fail error.conflict(
      "An appointment needs this counter before they'd be done.",
      code: "counter_needed",
    )
    none => {}
  }

  save_call(edit state, number, Call { counter, at: now })
}

// A clerk's report names the ticket, so that one which is sent twice can't end the next customer's.
fn require_service(state: State, counter: Str, number: Int) -> Service {
  if state.service_at(counter) is some(service) and service.number == number { return service }
  fail error.conflict("That ticket isn't at this counter.", code: "not_at_counter")
}

pub fn finish(edit state: State, counter: Str, number: Int, now: Moment) {
  service = require_service(state, counter, number)
  var errand = state.errand(service.errand)
  errand.learn(now - service.call.at)
  state.put_errand(service.errand, errand, now)
  state.tickets.put(number, Ticket { ..state.ticket(number), status: :closed(:served) })
}

pub fn miss(edit state: State, counter: Str, number: Int, now: Moment) {
  // The ticket that's at the counter is only refused within two minutes of its first miss. So
  // however the clock is set back, that's for four minutes at most.
  claim fails
    == ((old state).number_at(counter) != number
      or ((old state).tickets.row(number)?.first_missed_at is some(at)
        and at - 2m <= now < at + 2m))
  claim if fails { identical(state, old state) }

  // A first miss puts the ticket back in line, and starts the time that they have to come back.
  claim if succeeds and (old state).tickets.row(number)?.status is some(:first_call(_)) {
    state.tickets.row(number)?.status == :missed_once(now)
  }

  _ = require_service(state, counter, number)
  var ticket = state.ticket(number)
  if ticket.time_left(now) is some(left) {
    seconds = left.round_up(1s).seconds()
    fail error.conflict("They may still come back. Seconds left: {seconds}.", code: "too_soon")
  }

  ticket.miss(now)
  state.tickets.put(number, ticket)
}
