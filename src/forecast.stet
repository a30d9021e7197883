// Estimates waits by playing the queue forward, with the same decisions that clerks are given.
import ./dispatch
import ./floor { Customer, Floor }
import ./state { State }

const horizon = 24h

// How often a forecast wakes a resting counter only to hold it. After that, holds run their course.
const max_vain_asks = 400

// `place` counts from 1, among those who hold a ticket for the same errand. `wait_seconds` is none
// if the open counters wouldn't reach the ticket within the horizon.
pub data Prospect { place: Int, wait_seconds: Int? }

// Returns the prospect of each ticket that's in line, by number, in the order of their calls.
pub fn prospects(state: State, now: Moment) -> Map<Int, Prospect> {
  // A decision reads the whole floor, so there's no time for one for each customer at each counter.
  tested claim if Floor.of(state, now, now + 24h) returns found {
    dispatch.decide.calls.size <= 2 * (found.line.size + found.desks.size) + 500
  }

  prospects_on(Floor.of(state, now, now + horizon), now, state.last_number)
}

fn prospects_on(take played: Floor, now: Moment, last_number: Int) -> Map<Int, Prospect> {
  calls = play(edit played, now, last_number)

  // Those who aren't reached come last, in the order that a counter would take them now.
  unreached = played.line.sorted_by(customer => dispatch.turn(customer, now))

  var found = Map<Int, Prospect>(), ahead = [0; 100]
  for (customer, at) in calls + unreached.map<Planned>(customer => (customer, none)) {
    if customer.number > last_number { continue }
    ahead[customer.errand] += 1
    found[customer.number] = Prospect {
      place: ahead[customer.errand],
      wait_seconds: at.map(it => (it - now).round_up(1s).seconds()),
    }
  }

  found
}

// Returns none if the ticket isn't in line.
pub fn prospect(state: State, number: Int, now: Moment) -> Prospect? {
  if state.ticket(number).is_in_line() { prospects(state, now).get(number) } else { none }
}

// Saving an estimate or a wait, or changing an id, doesn't change anyone's prospect.
proof fn same_prospects(a: State, b: State, now: Moment) {
  require floor.is_same_queue(a, b)
  claim if prospects(a, now) returns x and prospects(b, now) returns y { identical(x, y) }

  floor.same_floor(a, b, now, now + horizon)
}

pub proof fn same_prospect(a: State, b: State, number: Int, now: Moment) {
  require floor.is_same_queue(a, b)
  claim if prospect(a, number, now) returns x and prospect(b, number, now) returns y { x == y }

  same_prospects(a, b, now)
}

// A customer, and when they would be called.
type Planned = (Customer, Moment?)

// Has each counter call as soon as it can, until every ticket that can be called has been. Everyone
// answers, and takes the expected time. Returns the calls, and leaves the rest in the line.
//
// A counter that gets nobody rests until its hold ends or there's news for it. Asking every idle
// counter at every event would take seconds on a full day.
fn play(edit played: Floor, start: Moment, last_number: Int) -> List<Planned> {
  end = start + horizon
  var calls = List<Planned>(), now = start, vain_asks = 0
  var asks_at = played.desks.map(desk => desk.free_at)
  var calls_when_held: List<Size?> = List.filled(played.desks.size, none)
  var tickets_left = played.line.count(customer => {
    customer.number <= last_number and played.desks.any(desk => desk.handles[customer.errand])
  })

  while tickets_left > 0 and now <= end {
    var news = news_at(played.line, now)
    for desk in 0..played.desks.size {
      if played.desks[desk].free_at > now { continue }

      // A hold's time stays right until someone is called.
      hold_stands = calls_when_held[desk] == calls.size or vain_asks >= max_vain_asks
      needed_at: Moment? = if hold_stands { asks_at[desk] } else { none }
      if asks_at[desk] > now
          and not news.any(each => might_call(played, desk, now, each, needed_at)) {
        continue
      }

      asks_at[desk] = match dispatch.decide(played, desk, now) {
        :call(position) => {
          customer = played.line.remove(position)
          calls.push((customer, now))
          if customer.number <= last_number { tickets_left -= 1 }
          news = news_at(played.line, now)
          played.desks[desk].free_at = now + played.takes[customer.errand]
          played.desks[desk].free_at
        }
        :hold(until) => {
          if asks_at[desk] > now { vain_asks += 1 }
          calls_when_held[desk] = calls.size
          until
        }
        :nobody => end + 1s
      }
    }

    now = next_event(played.line, asks_at, now) else break
  }

  calls
}

// Whether news of this customer could change a resting counter's answer. `needed_at` is when an
// appointment needs the counter, if that's known.
fn might_call(
  played: Floor,
  desk: Size,
  now: Moment,
  customer: Customer,
  needed_at: Moment?,
) -> Bool {
  if not played.desks[desk].handles[customer.errand] { return false }
  until = needed_at else return true
  customer.is_due(now) or now + played.takes[customer.errand] <= until
}

// For each errand, someone who is due, or else who has just become free to be called, if anyone.
fn news_at(line: [Customer], now: Moment) -> List<Customer> {
  var news = List<Customer>(), is_listed = [false; 100]
  for customer in line {
    if is_listed[customer.errand] { continue }
    if customer.is_due(now) or customer.not_before == now {
      is_listed[customer.errand] = true
      news.push(customer)
    }
  }

  news
}

// The next time that a counter asks, or a customer becomes due or can be called.
fn next_event(line: [Customer], asks_at: [Moment], now: Moment) -> Moment? {
  var next: Moment? = none
  for at in asks_at { next = sooner(next, at, now) }
  for customer in line {
    if customer.appointment is some(at) { next = sooner(next, at, now) }
    if customer.not_before is some(at) { next = sooner(next, at, now) }
  }

  next
}

fn sooner(next: Moment?, at: Moment, now: Moment) -> Moment? {
  if at <= now { next } else { min(at, next else at) }
}
