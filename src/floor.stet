// The center at one moment, as plain values: all that choosing a call depends on. The claims on
// `Floor.of` are the rules, and those on the private functions are only steps toward them.
part proofs/floor

import server/store
import ./appointment { Appointment }
import ./errand { Errand }
import ./state { Service, State }
import ./ticket { return_deadline, Ticket }

// An appointment that's further off than this can't affect a call.
const longest_service = 4h

// How much longer a service is expected to take once it has run over.
const overrun = 1m

// An errand's position among the center's errands. Forecasts compare a great many of these.
pub type ErrandIndex = Int where 0 <= it < 100

pub type ServiceTime = Duration where it >= 0s

// Someone who is yet to be called. `not_before` holds back a second call, or the holder of a
// booking who hasn't checked in. Those are expected just on time, and have numbers that no ticket
// has yet.
pub data Customer { number: Int, errand: ErrandIndex, appointment: Moment?, not_before: Moment? }

pub fn Customer.is_due(self, now: Moment) -> Bool { @appointment is some(at) and at <= now }

// An open counter that isn't stalled, and when it's expected to be free.
pub data Desk { name: Text, handles: [Bool; 100], free_at: Moment }

fn Desk.errand_count(self) -> Size { @handles.count(is_handled => is_handled) }

// `line` begins with the appointments, in order of time and then of number. `desks` begins with
// those that handle the fewest errands, so that a plan uses them first. `takes` is each errand's
// expected time.
pub data Floor { line: List<Customer>, desks: List<Desk>, takes: [ServiceTime; 100] }

// The position in `desks` of a counter that's open and isn't stalled.
pub fn Floor.desk_of(self, counter: Str) -> Size {
  @desks.find_where(each => each.name == counter) else panic("the counter is open")
}

pub spec fn Floor.is_in_order(self) -> Bool {
  every later in 0..@line.size {
    every earlier in 0..later {
      if @line[later].appointment is some(at) {
        @line[earlier].appointment is some(before)
          and (before, @line[earlier].number) <= (at, @line[later].number)
      }
    }
  }
}

// Whether this floor has each ticket that's in line as it's stored, nobody else who could be called
// by `now`, and each counter with just the errands that it's open for.
pub spec fn Floor.shows(self, state: State, now: Moment) -> Bool {
  (every number: Int {
    if state.tickets.row(number) is some(ticket) and ticket.is_in_line() {
      any each in @line { each.number == number and each.is_holder(state, now) }
    }
  })
    and (every each in @line { each.is_holder(state, now) or each.is_expected(state, now) })
    and (every desk in @desks { desk.is_counter(state) })
    and every index, (_, errand) in state.errands.entries() {
      index < 100 and @takes[index] == Duration.from_seconds(errand.expected_seconds())
    }
}

// Whether the line has someone for the time and errand of each booking that's expected up to `end`.
pub spec fn has_bookings(line: [Customer], state: State, now: Moment, end: Moment) -> Bool {
  every id: Text {
    if state.appointments.row(id) is some(booked)
        and booked.ticket is none
        and now < booked.at <= end {
      any each in line { each.is_for(state, booked) }
    }
  }
}

spec fn Customer.is_for(self, state: State, booked: Appointment) -> Bool {
  @appointment == booked.at and slug_at(state.errands, @errand) == booked.errand
}

pub spec fn slug_at(errands: ErrandTable, index: Int) -> Text? { errands.entries().get(index)?.0 }

pub spec fn Customer.is_holder(self, state: State, now: Moment) -> Bool {
  state.tickets.row(@number) is some(ticket)
    and ticket.is_in_line()
    and slug_at(state.errands, @errand) == ticket.errand
    and @appointment == ticket.appointment
    and @not_before == second_call_from(ticket, now)
}

pub spec fn Customer.is_expected(self, state: State, now: Moment) -> Bool {
  @appointment is some(at) and at > now and @not_before == at and any id: Text {
    state.appointments.row(id) is some(booked)
      and booked.ticket is none
      and booked.at == at
      and slug_at(state.errands, @errand) == booked.errand
  }
}

pub spec fn Desk.is_counter(self, state: State) -> Bool {
  state.counters.row(@name) is some(counter) and every index in 0..100 {
    @handles[index] == (slug_at(state.errands, index) is some(slug) and counter.errands.has(slug))
  }
}

// Whether this desk is free now if it has nobody, and otherwise once its customer has had their
// errand's expected time, or in a minute if they already have. If the clock has been set back to
// before their call, they have all of that time to go.
pub spec fn Desk.is_free_as_expected(self, state: State, now: Moment) -> Bool {
  number = state.number_at(@name) else return @free_at == now
  ticket = state.tickets.row(number) else return false
  call = ticket.current_call() else return false
  errand = state.errands.row(ticket.errand) else return false
  ends = min(call.at, now) + Duration.from_seconds(errand.expected_seconds())
  @free_at == if ends > now { ends } else { now + 1m }
}

// The floor as it is now, with the bookings that matter to any call up to `until`.
pub fn Floor.of(state: State, now: Moment, until: Moment) -> Floor {
  // The line and the desks are in the order that a plan hands them out.
  claim result.is_in_order()
  claim every later in 0..result.desks.size {
    every earlier in 0..later {
      result.desks[earlier].errand_count() <= result.desks[later].errand_count()
    }
  }

  // It has what's stored, and expects each service to take its errand's time.
  claim result.shows(state, now)
  claim every desk in result.desks { desk.is_free_as_expected(state, now) }

  // Whatever the clock said when a call or a miss was saved, no walk-in is kept from their second
  // call for long, and no counter is expected to be busy for longer than a whole service.
  claim every each in result.line {
    if each.appointment is none and each.not_before is some(from) { from <= now + 4m }
  }

  claim every desk in result.desks { desk.free_at <= now + 240m }

  // The desks are just the working counters, each once. Every call and estimate is made from a
  // floor, so none relies on a stalled counter, and no plan uses one counter twice.
  claim is_permutation(result.desks.map(desk => desk.name), state.working_counters(now))

  // No booking is left out that a service which begins by `until` could run into.
  claim has_bookings(result.line, state, now, until + 240m)

  errands = errand_indexes(state.errands)
  var line = ticket_holders(state, errands, now) + expected_arrivals(state, errands, now, until)
  line.sort_by(each => (each.appointment is none, each.appointment else now, each.number))

  var desks = working_desks(state, errands, now)
  desks.sort_by(desk => desk.errand_count())
  Floor { line, desks, takes: expected_times(state.errands) }
}

type ErrandTable = store.Table<Text, Errand>

fn errand_indexes(errands: ErrandTable) -> Map<Text, ErrandIndex> {
  claim is_numbering(result, errands)

  var indexes = Map<Text, ErrandIndex>()
  for index, (slug, _) in errands.all().to_list() { indexes[slug] = index }
  indexes
}

spec fn is_numbering(indexes: Map<Text, ErrandIndex>, errands: ErrandTable) -> Bool {
  (every slug, index in indexes { slug_at(errands, index) == slug })
    and every index, (slug, _) in errands.entries() {
      indexes.get(slug) is some(found) and found == index
    }
}

fn expected_times(errands: ErrandTable) -> [ServiceTime; 100] {
  claim every index, (_, errand) in errands.entries() {
    index < 100 and result[index] == Duration.from_seconds(errand.expected_seconds())
  }

  var takes: [ServiceTime; 100] = [0s; 100]
  for index, (_, errand) in errands.all().to_list() {
    takes[index] = Duration.from_seconds(errand.expected_seconds())
  }

  takes
}

fn handled(errands: Map<Text, ErrandIndex>, slugs: [Text]) -> [Bool; 100] {
  claim every index in 0..100 {
    result[index] == any slug in slugs { errands.get(slug) is some(found) and found == index }
  }

  var handles = [false; 100]
  for slug in slugs { handles[index_of(errands, slug)] = true }
  handles
}

fn index_of(errands: Map<Text, ErrandIndex>, slug: Str) -> ErrandIndex {
  errands.get(slug) else panic("an errand that's in use is never removed")
}

fn ticket_holders(state: State, errands: Map<Text, ErrandIndex>, now: Moment) -> List<Customer> {
  proved require is_numbering(errands, state.errands)
  claim every each in result { each.is_holder(state, now) }
  claim every number: Int {
    if state.tickets.row(number) is some(ticket) and ticket.is_in_line() {
      any each in result { each.number == number }
    }
  }

  numbers_in_line(state).map(number => {
    ticket = state.ticket(number)
    Customer {
      number,
      errand: index_of(errands, ticket.errand),
      appointment: ticket.appointment,
      not_before: second_call_from(ticket, now),
    }
  })
}

// These are in order, and each is there once, so two states with the same line give the same list.
fn numbers_in_line(state: State) -> List<Int> {
  claim result.strictly_sorted((a, b) => a < b)
  claim every number: Int {
    result.has(number) == (state.tickets.row(number) is some(ticket) and ticket.is_in_line())
  }

  Set.of(state.tickets.all_by(it => it.in_line).keys()).keys().sorted()
}

// Someone who missed an early call has until their appointment. If that's due, they're called again
// at once, since no walk-in may go ahead of them.
fn second_call_from(ticket: Ticket, now: Moment) -> Moment? {
  :missed_once(missed_at) = ticket.status else return none
  ticket.appointment else return_deadline(missed_at, now)
}

// Once a booking's time has come, no counter waits for a holder who hasn't.
fn expected_arrivals(
  state: State,
  errands: Map<Text, ErrandIndex>,
  now: Moment,
  until: Moment,
) -> List<Customer> {
  proved require is_numbering(errands, state.errands)
  claim every each in result { each.is_expected(state, now) }
  claim has_bookings(result, state, now, until + longest_service)

  bookings =
    bookings_between(state, now, until + longest_service).filter(each => each.ticket is none)
  List.filled_by(bookings.size, i => Customer {
    number: state.last_number + i + 1,
    errand: index_of(errands, bookings[i].errand),
    appointment: bookings[i].at,
    not_before: bookings[i].at,
  })
}

// The bookings after `now` and up to `end`, in order of time.
fn bookings_between(state: State, now: Moment, end: Moment) -> List<Appointment> {
  claim every booked in result { booked.at > now }
  claim every booked in result {
    any id: Text { state.appointments.row(id) == booked }
  }

  claim every id: Text {
    if state.appointments.row(id) is some(booked) and now < booked.at <= end { result.has(booked) }
  }

  state.appointments.all_by(it => it.at).after(now).through(end).values()
}

fn working_desks(state: State, errands: Map<Text, ErrandIndex>, now: Moment) -> List<Desk> {
  claim result.map(desk => desk.name) == state.working_counters(now)

  state.working_counters(now).map(name => {
    counter = state.counter(name)
    Desk { name, handles: handled(errands, counter.errands), free_at: free_at(state, name, now) }
  })
}

fn free_at(state: State, counter: Str, now: Moment) -> Moment {
  Service { errand, call, .. } = state.service_at(counter) else return now
  ends = min(call.at, now) + Duration.from_seconds(state.errand(errand).expected_seconds())
  if ends > now { ends } else { now + overrun }
}

// Whether two states differ at most in their tickets' ids, estimates and waits.
pub spec fn is_same_queue(a: State, b: State) -> Bool {
  identical(a.errands, b.errands)
    and identical(a.counters, b.counters)
    and identical(a.appointments, b.appointments)
    and a.last_number == b.last_number
    and a.stalled_calls == b.stalled_calls
    and every number: Int {
      match (a.tickets.row(number), b.tickets.row(number)) {
        (some(x), some(y)) =>
          x.errand == y.errand and x.appointment == y.appointment and x.status == y.status
        (none, none) => true
        else => false
      }
    }
}
