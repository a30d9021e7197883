// Whom a free counter calls next.
import ./floor { Customer, Floor }

// `call` has a position in the floor's line. `hold` means that people are waiting, but none of them
// would be done before an appointment that needs the counter at that time.
pub type Decision = call(Size) | hold(Moment) | nobody

// `desk` is a position in the floor's desks.
pub fn decide(floor: Floor, desk: Size, now: Moment) -> Decision {
  require desk < floor.desks.size

  first = choose(floor, desk, now, none) else return :nobody
  if floor.line[first].is_due(now) { return :call(first) }
  needed = first_need(floor, desk, now) else return :call(first)
  :call(choose(floor, desk, now, needed) else return :hold(needed.at))
}

// An appointment that no other counter can take on time.
data Need { number: Int, at: Moment }

// Hands the coming appointments to the other counters, in order of time, and returns the first that
// is left for this one. It looks only as far as this counter's longest errand would reach.
fn first_need(floor: Floor, desk: Size, now: Moment) -> Need? {
  require desk < floor.desks.size

  handles = floor.desks[desk].handles
  var reach = now
  for errand, takes in floor.takes {
    if handles[errand] { reach = max(reach, now + takes) }
  }

  var free_at = floor.desks.map(each => each.free_at)
  for customer in floor.line {
    at = customer.appointment else break
    if at >= reach { break }

    start = max(at, now)
    other = stand_in(floor, free_at, desk, customer, start)
    is_covered = other is some(found) and free_at[found] <= start
    if handles[customer.errand] and not is_covered { return Need { number: customer.number, at } }
    if other is some(found) {
      free_at[found] = max(free_at[found], start) + floor.takes[customer.errand]
    }
  }

  none
}

// Of the counters other than `desk` that handle this customer, returns the first that's free by
// `start`, or else the one that's free soonest.
fn stand_in(
  floor: Floor,
  free_at: [Moment],
  desk: Size,
  customer: Customer,
  start: Moment,
) -> Size? {
  require free_at.size == floor.desks.size

  var soonest: Size? = none
  for other, each in floor.desks {
    if other == desk or not each.handles[customer.errand] { continue }
    if free_at[other] <= start { return other }
    if soonest is some(best) and free_at[best] <= free_at[other] { continue }
    soonest = other
  }

  soonest
}

// A counter takes a due appointment if there is one, and then a walk-in, and then someone who is
// early for their appointment. The lowest turn goes first.
pub type Turn = (Int, Moment, Int)

pub fn turn(customer: Customer, now: Moment) -> Turn {
  match customer.appointment {
    some(at) if at <= now => (0, at, customer.number)
    none => (1, now, customer.number)
    some(at) => (2, at, customer.number)
  }
}

// Whether the customer would be done in time. Everyone with the same errand takes as long, so a
// walk-in who doesn't fit can't be overtaken by a later one for that errand.
fn fits(floor: Floor, customer: Customer, now: Moment, needed: Need) -> Bool {
  customer.number == needed.number or now + floor.takes[customer.errand] <= needed.at
}

// Returns the position of the customer with the lowest turn, of those whom this desk can call now.
fn choose(floor: Floor, desk: Size, now: Moment, needed: Need?) -> Size? {
  require desk < floor.desks.size

  var best: (Turn, Size)? = none
  for position, customer in floor.line {
    if not floor.desks[desk].handles[customer.errand] { continue }
    if customer.not_before is some(from) and now < from { continue }
    if needed is some(need) and not fits(floor, customer, now, need) { continue }
    theirs = turn(customer, now)
    if best is some((leading, _)) and leading <= theirs { continue }
    best = (theirs, position)
  }

  best?.1
}
