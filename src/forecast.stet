// Estimates waits by playing the queue forward, with the same decisions that clerks are given.
import ./dispatch
import ./floor { Customer, Floor }
import ./state { State }

const horizon = 24h

// `place` counts from 1, among those who hold a ticket for the same errand. `wait_seconds` is none
// if the open counters wouldn't reach the ticket within the horizon.
pub data Prospect { place: Int, wait_seconds: Int? }

// Returns the prospect of each ticket that's in line, by number, in the order of their calls.
pub fn prospects(state: State, now: Moment) -> Map<Int, Prospect> {
  var played = Floor.of(state, now, now + horizon)
  calls = play(edit played, now, state.last_number)

  // Those who aren't reached come last, in the order that a counter would take them now.
  unreached = played.line.sorted_by(customer => dispatch.turn(customer, now))

  var found = Map<Int, Prospect>(), ahead = [0; 100]
  for (customer, at) in calls + unreached.map<Planned>(customer => (customer, none)) {
    if customer.number > state.last_number { continue }
    ahead[customer.errand] += 1
    found[customer.number] = Prospect {
      place: ahead[customer.errand],
      wait_seconds: at.map(it => (it - now).round_up(1s).seconds()),
    }
  }

  found
}

// Returns none if the ticket isn't in line.
pub fn prospect(state: State, number: Int, now: Moment) -> Prospect? {
  if state.ticket(number).is_in_line() { prospects(state, now).get(number) } else { none }
}

// A customer, and when they would be called.
type Planned = (Customer, Moment?)

// Has each counter call as soon as it can, until every ticket that can be called has been. Everyone
// answers, and takes the expected time. Returns the calls, and leaves the rest in the line.
fn play(edit played: Floor, start: Moment, last_number: Int) -> List<Planned> {
  var calls = List<Planned>(), now = start
  var tickets_left = played.line.count(customer => {
    customer.number <= last_number and played.desks.any(desk => desk.handles[customer.errand])
  })

  while tickets_left > 0 and now <= start + horizon {
    calls_before = calls.size
    for desk in 0..played.desks.size {
      if played.desks[desk].free_at > now { continue }
      :call(position) = dispatch.decide(played, desk, now) else continue
      customer = played.line.remove(position)
      played.desks[desk].free_at = now + played.takes[customer.errand]
      calls.push((customer, now))
      if customer.number <= last_number { tickets_left -= 1 }
    }

    // One counter's call can release another that was being kept, so they all ask again.
    if calls.size == calls_before { now = next_event(played, now) else break }
  }

  calls
}

// The next time that a counter comes free, or a customer becomes due or can be called.
fn next_event(played: Floor, now: Moment) -> Moment? {
  var next: Moment? = none
  for desk in played.desks { next = sooner(next, desk.free_at, now) }
  for customer in played.line {
    if customer.appointment is some(at) { next = sooner(next, at, now) }
    if customer.not_before is some(at) { next = sooner(next, at, now) }
  }

  next
}

fn sooner(next: Moment?, at: Moment, now: Moment) -> Moment? {
  if at <= now { next } else { min(at, next else at) }
}
