// Whom a free counter calls next. The claims on `decide` and `obstacle` are the rules, and those on
// the private functions below them are only steps toward those.
import ./floor { Customer, ErrandIndex, Floor }
import ./plan { Plan }

// `call` has a position in the floor's line. `hold` means that people are waiting, but none of them
// would be done before an appointment that needs the counter at that time.
pub type Decision = call(Size) | hold(Moment) | nobody

// `desk` is a position in the floor's desks. The claims say whom it may call, and then the rules
// for due appointments, walk-ins, early holders and holds, in that order.
pub fn decide(floor: Floor, desk: Size, now: Moment) -> Decision {
  require desk < floor.desks.size

  // Only someone whom this counter can call is called, and it's told "nobody" only if that's true.
  claim if result is :call(called) {
    called < floor.line.size and can_call(floor, desk, now, floor.line[called])
  }

  claim (result is :nobody) == not any each in floor.line { can_call(floor, desk, now, each) }

  // If an appointment is due, one is called, and it's the earliest, and then the first to check in.
  claim every each in floor.line {
    if can_call(floor, desk, now, each) and each.appointment is some(due) and due <= now {
      result is :call(called)
        and floor.line[called].appointment is some(at)
        and (at, floor.line[called].number) <= (due, each.number)
    }
  }

  // No walk-in is called ahead of an earlier one for the same errand, who could be called instead.
  claim if result is :call(called) and floor.line[called].appointment is none {
    every each in floor.line {
      if each.appointment is none
          and each.errand == floor.line[called].errand
          and can_call(floor, desk, now, each) {
        floor.line[called].number <= each.number
      }
    }
  }

  // A walk-in only waits for a due appointment, an earlier walk-in, or an appointment that needs
  // this counter before they'd be done.
  claim every each in floor.line {
    if each.appointment is none and can_call(floor, desk, now, each) {
      (result is :call(called) and is_ahead(floor.line[called], each, now))
        or plan.is_needed_before(floor, desk, now, none, now + floor.takes[each.errand])
    }
  }

  // A walk-in is only called if the other counters are enough for all the appointments that this
  // one handles, and that begin before they'd be done.
  claim if floor.is_in_order()
      and result is :call(called)
      and floor.line[called].appointment is none {
    plan.can_spare(floor, desk, now, none, now + floor.takes[floor.line[called].errand])
  }

  // An early holder is only called if there are enough other counters for everyone else's
  // appointments until they're done, whether those are earlier than theirs, at the same time or
  // later. The one exception is a counter that their own appointment is the first to need, which
  // would go to them at their time anyway.
  claim if floor.is_in_order() and result is :call(called) and is_early(floor, desk, now, called) {
    plan.can_spare(floor, desk, now, called, now + floor.takes[floor.line[called].errand])
      or plan.needs(floor, desk, now, none, called)
  }

  // Even with that exception, if they'd still be here when an earlier appointment than theirs
  // begins, another counter that handles it is expected to be free by then.
  claim if floor.is_in_order()
      and result is :call(called)
      and floor.line[called].appointment is some(at)
      and at > now {
    is_covered_until(
      floor,
      desk,
      now,
      floor.line.size,
      min(at, now + floor.takes[floor.line[called].errand]),
    )
  }

  // A counter is only kept idle for an appointment that it handles, and that needs it. However
  // they're handed out, that can't be so if more counters are free for it than there are people
  // ahead of it.
  claim if result is :hold(until) {
    any position, each in floor.line {
      each.appointment == until
        and floor.desks[desk].handles[each.errand]
        and plan.needs(floor, desk, now, none, position)
        and plan.others_free_for(floor, desk, now, position) <= position
    }
  }

  // It's never kept from anyone who would be done by then.
  claim if result is :hold(until) {
    every each in floor.line {
      if can_call(floor, desk, now, each) { now + floor.takes[each.errand] > until }
    }
  }

  // Nor is it kept from the first early holder whom it could call, unless someone else's
  // appointment needs it before they would be done.
  claim if floor.is_in_order() and result is :hold(_) {
    every position, each in floor.line {
      if is_first_early(floor, desk, now, position) {
        plan.is_needed_before(floor, desk, now, position, now + floor.takes[each.errand])
      }
    }
  }

  first = choose(floor, desk, now, none) else return :nobody
  if floor.line[first].is_due(now) { return :call(first) }
  first_done_at = now + floor.takes[floor.line[first].errand]
  needed = first_need(floor, desk, now, first_done_at) else return :call(first)
  if choose(floor, desk, now, needed) is some(fitting) {
    spec ends = now + floor.takes[floor.line[fitting].errand]
    proof plan.can_spare_for_less(floor, desk, now, needed.at, fitting, ends)
    return :call(fitting)
  }

  // That plan may have given an early holder to another counter, whose own plan gives them to this
  // one. So see whether this counter would be needed if it took them now.
  early = first_early(floor, desk, now) else return :hold(needed.at)
  done_at = now + floor.takes[floor.line[early].errand]
  is_needed = first_need(floor, desk, now, done_at, left_out: early) is not none
  if is_needed { :hold(needed.at) } else { :call(early) }
}

// What keeps a counter from a walk-in: an appointment that's due, or one that will need it.
pub type Obstacle = due | needed

// What keeps this counter from taking a walk-in for this errand now, if other walk-ins don't count.
pub fn obstacle(floor: Floor, desk: Size, now: Moment, errand: ErrandIndex) -> Obstacle? {
  require desk < floor.desks.size

  // It names a due appointment just when there is one, and a need only when there is one.
  claim (result == Obstacle.due) == any each in floor.line {
    can_call(floor, desk, now, each) and each.appointment is some(at) and at <= now
  }

  claim if result == Obstacle.needed {
    plan.is_needed_before(floor, desk, now, none, now + floor.takes[errand])
  }

  // With none, the other counters are enough for all the appointments until the walk-in is done.
  claim if floor.is_in_order() and result is none {
    plan.can_spare(floor, desk, now, none, now + floor.takes[errand])
  }

  if choose(floor, desk, now, none) is some(first) and floor.line[first].is_due(now) { return :due }
  if first_need(floor, desk, now, now + floor.takes[errand]) is none { none } else { :needed }
}

// The position of the first holder in line whom this counter can call before their time.
fn first_early(floor: Floor, desk: Size, now: Moment) -> Size? {
  require desk < floor.desks.size
  claim if result is some(found) { is_early(floor, desk, now, found) }
  claim if floor.is_in_order() {
    every other in 0..floor.line.size {
      if is_early(floor, desk, now, other) { result is some(found) and found <= other }
    }
  }

  for position, customer in floor.line {
    at = customer.appointment else break
    if at <= now or not floor.desks[desk].handles[customer.errand] { continue }
    if customer.not_before is some(from) and now < from { continue }
    return position
  }

  none
}

pub spec fn can_call(floor: Floor, desk: Size, now: Moment, customer: Customer) -> Bool {
  desk < floor.desks.size
    and floor.desks[desk].handles[customer.errand]
    and not (customer.not_before is some(from) and from > now)
}

// Whether `customer` is this walk-in, an earlier one, or due for an appointment.
spec fn is_ahead(customer: Customer, walk_in: Customer, now: Moment) -> Bool {
  if customer.appointment is some(at) { at <= now } else { customer.number <= walk_in.number }
}

spec fn is_early(floor: Floor, desk: Size, now: Moment, position: Size) -> Bool {
  position < floor.line.size
    and can_call(floor, desk, now, floor.line[position])
    and floor.line[position].appointment is some(at)
    and at > now
}

// Whether this is the one with the earliest appointment, and then the lowest number, of the early
// holders whom this counter can call.
spec fn is_first_early(floor: Floor, desk: Size, now: Moment, position: Size) -> Bool {
  is_early(floor, desk, now, position) and every other in 0..floor.line.size {
    if other != position and is_early(floor, desk, now, other) {
      turn(floor.line[position], now) < turn(floor.line[other], now)
    }
  }
}

// Whether each appointment before `end` that this counter handles, among the first `count`
// customers, has another counter that's free in time.
spec fn is_covered_until(floor: Floor, desk: Size, now: Moment, count: Size, end: Moment) -> Bool {
  every position, each in floor.line {
    if position < count
        and desk < floor.desks.size
        and floor.desks[desk].handles[each.errand]
        and each.appointment is some(at)
        and at < end {
      any other, spare in floor.desks {
        other != desk and spare.handles[each.errand] and spare.free_at <= max(at, now)
      }
    }
  }
}

// An appointment that no other counter can take on time, and its position in the line.
data Need { position: Size, at: Moment }

// Hands the appointments before `end` to the other counters, in order of time, and returns the
// first that is left for this one. `left_out` is the position of one to plan without.
fn first_need(floor: Floor, desk: Size, now: Moment, end: Moment, left_out: Size? = none) -> Need? {
  require desk < floor.desks.size
  claim if result is some(need) {
    need.position < floor.line.size
      and need.position != left_out
      and floor.line[need.position].appointment == need.at
      and need.at < end
      and plan.needs(floor, desk, now, left_out, need.position)
      and plan.others_free_for(floor, desk, now, need.position) <= need.position
  }

  claim if floor.is_in_order() {
    is_covered_until(floor, desk, now, left_out else floor.line.size, result?.at else end)
  }

  claim if floor.is_in_order() {
    plan.can_spare(floor, desk, now, left_out, result?.at else end)
  }

  handles = floor.desks[desk].handles
  var free_at = floor.desks.map(each => each.free_at)
  spec var given = Plan { counters: [] }
  for position, customer in floor.line {
    invariant every i, each in floor.desks { each.free_at <= free_at[i] }
    invariant given.counters.size == position
    invariant every i, at in free_at { at == plan.free_after(floor, now, given.counters, i) }
    invariant plan.is_workable(floor, desk, now, left_out, given.counters)
    invariant plan.is_handed_out(floor, desk, now, left_out, given.counters)

    at = customer.appointment else break
    if at >= end { break }
    if position == left_out {
      spec given = Plan { counters: given.counters + [none] }
      continue
    }

    start = max(at, now)
    other = stand_in(floor, free_at, desk, customer, start)
    is_covered = other is some(found) and free_at[found] <= start
    if handles[customer.errand] and not is_covered {
      proof plan.each_delays_one_counter(floor, now, given.counters)
      return Need { position, at }
    }

    if other is some(found) {
      free_at[found] = max(free_at[found], start) + floor.takes[customer.errand]
    }

    spec given = Plan { counters: given.counters + [other] }
  }

  none
}

// Of the counters other than `desk` that handle this customer, returns the first that's free by
// `start`, or else the one that's free soonest.
fn stand_in(
  floor: Floor,
  free_at: [Moment],
  desk: Size,
  customer: Customer,
  start: Moment,
) -> Size? {
  require free_at.size == floor.desks.size
  claim if result is some(found) {
    found < floor.desks.size and found != desk and floor.desks[found].handles[customer.errand]
  }

  claim every other, each in floor.desks {
    if other != desk and each.handles[customer.errand] {
      result is some(found)
        and (max(free_at[found], start), found) <= (max(free_at[other], start), other)
    }
  }

  var soonest: Size? = none
  for other, each in floor.desks {
    invariant if soonest is some(best) { best < other and free_at[best] > start }

    if other == desk or not each.handles[customer.errand] { continue }
    if free_at[other] <= start { return other }
    if soonest is some(best) and free_at[best] <= free_at[other] { continue }
    soonest = other
  }

  soonest
}

// A counter takes a due appointment if there is one, and then a walk-in, and then someone who is
// early for their appointment. The lowest turn goes first.
pub type Turn = (Int, Moment, Int)

pub fn turn(customer: Customer, now: Moment) -> Turn {
  match customer.appointment {
    some(at) if at <= now => (0, at, customer.number)
    none => (1, now, customer.number)
    some(at) => (2, at, customer.number)
  }
}

// Whether the customer would be done in time. Everyone with the same errand takes as long, so a
// walk-in who doesn't fit can't be overtaken by a later one for that errand.
fn fits(floor: Floor, position: Size, now: Moment, needed: Need) -> Bool {
  require position < floor.line.size

  position == needed.position or now + floor.takes[floor.line[position].errand] <= needed.at
}

// Returns the position of the customer with the lowest turn, of those whom this desk can call now.
fn choose(floor: Floor, desk: Size, now: Moment, needed: Need?) -> Size? {
  require desk < floor.desks.size
  claim is_first(floor, desk, now, needed, floor.line.size, result)

  var best: (Turn, Size)? = none
  for position, customer in floor.line {
    invariant is_first(floor, desk, now, needed, position, best?.1)
    invariant if best is some((leading, at)) { leading == turn(floor.line[at], now) }

    if not floor.desks[desk].handles[customer.errand] { continue }
    if customer.not_before is some(from) and now < from { continue }
    if needed is some(need) and not fits(floor, position, now, need) { continue }
    theirs = turn(customer, now)
    if best is some((leading, _)) and leading <= theirs { continue }
    best = (theirs, position)
  }

  best?.1
}

spec fn is_candidate(floor: Floor, desk: Size, now: Moment, needed: Need?, position: Size) -> Bool {
  position < floor.line.size
    and can_call(floor, desk, now, floor.line[position])
    and (if needed is some(need) { fits(floor, position, now, need) })
}

// Whether `chosen` has the lowest turn of the candidates among the first `count` customers.
spec fn is_first(
  floor: Floor,
  desk: Size,
  now: Moment,
  needed: Need?,
  count: Size,
  chosen: Size?,
) -> Bool {
  (if chosen is some(at) { is_candidate(floor, desk, now, needed, at) })
    and every other in 0..count {
      if is_candidate(floor, desk, now, needed, other) {
        chosen is some(at) and turn(floor.line[at], now) <= turn(floor.line[other], now)
      }
    }
}
