// The appointment book.
import error
import ./appointment { Appointment }
import ./catalog
import ./hours { Calendar }
import ./state { State }

const max_bookings_a_day = 1000

pub fn book(edit state: State, id: Str, take booked: Appointment, now: Moment) {
  catalog.require_errand(state, booked.errand)
  if booked.at < now {
    fail error.new(422, "That time has passed.", code: "in_the_past")
  }

  midnight = booked.at.round_down(24h)
  that_day = state.appointments.all_by(it => it.at).from(midnight).before(midnight + 24h).count()
  if that_day >= max_bookings_a_day { fail error.conflict("That day is full.", code: "day_full") }
  if not state.is_open(booked.at) {
    fail error.new(422, "We're closed at that time.", code: "outside_hours")
  }

  state.appointments.insert(id, booked)
}

// The booking with this id. It fails if there's none, or its holder has checked in.
pub fn not_checked_in(state: State, id: Str) -> Appointment {
  booked = error.found(state.appointments.get(id))
  if booked.ticket is some(number) {
    fail error.conflict("That appointment already has ticket {number}.", code: "checked_in")
  }

  booked
}

pub fn cancel(edit state: State, id: Str) {
  _ = not_checked_in(state, id)
  state.appointments.remove(id)
}

// How many bookings after `now` are for a time when the calendar has us closed. There may be any
// number, so this counts a day at a time without reading them, and skips the days that have none.
pub fn count_outside(state: State, calendar: Calendar, now: Moment) -> Int {
  var outside = state.appointments.all_by(it => it.at).after(now).count(), midnight = now
  loop {
    later = state.appointments.all_by(it => it.at).after(now).from(midnight)
    [first] = later.limit(1).values() else break
    date = calendar.date_at(first.at)
    if calendar.opening_on(date) is some(opening) {
      to_come = state.appointments.all_by(it => it.at).after(now)
      outside -= to_come.from(opening.opens_at).before(opening.closes_at).count()
    }

    midnight = calendar.start_of(date.plus_days(1) else break)
  }

  outside
}
