// What dispatch.stet's claims mean by saying that an appointment needs a counter, or that enough
// others are left. Nothing here runs, and it calls none of the code that it judges.
import ./floor { Floor }

// A way to serve the first appointments in the line without the counter that's asking. It has the
// counter that takes each of them, if any does. Each counter takes its own in the line's order.
pub spec data Plan { counters: List<Size?> }

// The soonest that the appointment at this position can begin.
pub spec fn start_of(floor: Floor, now: Moment, position: Int) -> Moment {
  max(floor.line.get(position)?.appointment else now, now)
}

pub spec fn can_take(floor: Floor, desk: Int, position: Int) -> Bool {
  0 <= desk < floor.desks.size
    and 0 <= position < floor.line.size
    and floor.desks[desk].handles[floor.line[position].errand]
}

// When a counter is done with the customer that it has, and with all that `counters` gives it.
pub spec fn free_after(floor: Floor, now: Moment, counters: [Size?], desk: Int) -> Moment {
  if counters.size == 0 { return floor.desks.get(desk)?.free_at else now }
  last = counters.size - 1
  before = free_after(floor, now, counters[..last], desk)
  if counters[last] is some(given) and given == desk and last < floor.line.size {
    max(before, start_of(floor, now, last)) + floor.takes[floor.line[last].errand]
  } else {
    before
  }
}

// When a counter could begin the appointment that comes after those in `ahead`.
pub spec fn begins_at(floor: Floor, now: Moment, ahead: [Size?], desk: Int) -> Moment {
  max(free_after(floor, now, ahead, desk), start_of(floor, now, ahead.size))
}

// Whether each appointment that `desk` handles begins on time at another counter, which has
// finished all its earlier ones. Those that it doesn't handle take up a counter too, if any can
// serve them, but they may begin late. Only the one at `left_out` may go without.
pub spec fn is_workable(
  floor: Floor,
  desk: Size,
  now: Moment,
  left_out: Size?,
  counters: [Size?],
) -> Bool {
  if counters.size == 0 { return true }
  last = counters.size - 1
  is_served = match counters[last] {
    some(given) => given != desk
      and can_take(floor, given, last)
      and (if can_take(floor, desk, last) {
        free_after(floor, now, counters[..last], given) <= start_of(floor, now, last)
      })
    none => left_out is some(out) and out == last
      or not any other in 0..floor.desks.size { can_take(floor, other, last) }
  }

  is_served and is_workable(floor, desk, now, left_out, counters[..last])
}

// Whether the other counters are enough for all the appointments that begin before `end`, together.
pub spec fn can_spare(floor: Floor, desk: Size, now: Moment, left_out: Size?, end: Moment) -> Bool {
  any plan: Plan {
    is_workable(floor, desk, now, left_out, plan.counters)
      and reaches(floor, plan.counters.size, end)
  }
}

// Whether every appointment that begins before `end` is among the first `count` in the line.
pub spec fn reaches(floor: Floor, count: Int, end: Moment) -> Bool {
  every position, each in floor.line {
    if each.appointment is some(at) and at < end { position < count }
  }
}

// Whether `counters` is how NOTES.md hands the appointments out: each goes to the other counter
// that could begin it soonest, and on a tie to the first on the floor. There's only one such plan.
pub spec fn is_handed_out(
  floor: Floor,
  desk: Size,
  now: Moment,
  left_out: Size?,
  counters: [Size?],
) -> Bool {
  if counters.size == 0 { return true }
  last = counters.size - 1
  ahead = counters[..last]
  is_best = if left_out is some(out) and out == last {
    counters[last] is none
  } else {
    every other in 0..floor.desks.size {
      if other != desk and can_take(floor, other, last) {
        counters[last] is some(given)
          and (begins_at(floor, now, ahead, given), given)
            <= (begins_at(floor, now, ahead, other), other)
      }
    }
  }

  is_best and is_handed_out(floor, desk, now, left_out, ahead)
}

// Whether the appointment at `position` is the first that needs `desk`. Once those ahead of it have
// been handed out, every other counter that handles it is still busy when it should begin.
pub spec fn needs(floor: Floor, desk: Size, now: Moment, left_out: Size?, position: Size) -> Bool {
  can_take(floor, desk, position) and position != left_out and any plan: Plan {
    plan.counters.size == position
      and is_handed_out(floor, desk, now, left_out, plan.counters)
      and is_workable(floor, desk, now, left_out, plan.counters)
      and every other in 0..floor.desks.size {
        if other != desk and can_take(floor, other, position) {
          free_after(floor, now, plan.counters, other) > start_of(floor, now, position)
        }
      }
  }
}

// Whether an appointment that begins before `end` needs `desk`.
pub spec fn is_needed_before(
  floor: Floor,
  desk: Size,
  now: Moment,
  left_out: Size?,
  end: Moment,
) -> Bool {
  any position, each in floor.line {
    each.appointment is some(at) and at < end and needs(floor, desk, now, left_out, position)
  }
}

// How many counters other than `desk` handle the appointment at `position`, and are expected to be
// done with the customer that they have now by the time that it should begin.
pub spec fn others_free_for(floor: Floor, desk: Size, now: Moment, position: Size) -> Int {
  range_list(0, floor.desks.size).count(other => {
    other != desk
      and can_take(floor, other, position)
      and floor.desks[other].free_at <= start_of(floor, now, position)
  })
}

spec fn is_delayed(floor: Floor, now: Moment, counters: [Size?], desk: Int) -> Bool {
  free_after(floor, now, counters, desk) != free_after(floor, now, [], desk)
}

pub proof fn each_delays_one_counter(floor: Floor, now: Moment, counters: [Size?]) {
  claim range_list(0, floor.desks.size).count(desk => is_delayed(floor, now, counters, desk))
    <= counters.size

  if counters.size == 0 { return }
  ahead = counters[..counters.size - 1]
  each_delays_one_counter(floor, now, ahead)
  if counters[counters.size - 1] is some(given) and given < floor.desks.size {
    count_differs_at(
      range_list(0, floor.desks.size),
      given,
      desk => is_delayed(floor, now, counters, desk),
      desk => is_delayed(floor, now, ahead, desk),
    )
  }
}

// Counters that are enough for every appointment are enough with one left out, and for less time.
pub proof fn can_spare_for_less(
  floor: Floor,
  desk: Size,
  now: Moment,
  end: Moment,
  left_out: Size,
  sooner: Moment,
) {
  claim if can_spare(floor, desk, now, none, end) and sooner <= end {
    can_spare(floor, desk, now, left_out, sooner)
  }
}
