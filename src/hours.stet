// When the center is open, by the clocks in its zone.
import json { Json }
import time { Date, TimeOfDay }
import tzdata
import zone { LocalTime, Zone }

// Two of these compare as their texts do.
pub type ClockTime = Text
  where it.size == 5 and TimeOfDay.parse(it) is not none, "must be a time from 00:00 to 23:59"

pub data Shift is Json { open: ClockTime, close: ClockTime }
  where @open < @close, "must close after it opens"

// A day that's none is closed, here and in `Dates`.
pub data Week is Json {
  mon: Shift? = none,
  tue: Shift? = none,
  wed: Shift? = none,
  thu: Shift? = none,
  fri: Shift? = none,
  sat: Shift? = none,
  sun: Shift? = none,
}

fn Week.on(self, date: Date) -> Shift? {
  match date.weekday() {
    1 => @mon
    2 => @tue
    3 => @wed
    4 => @thu
    5 => @fri
    6 => @sat
    else => @sun
  }
}

pub type Dates = Map<Date, Shift?> where it.size <= 400, "must have at most 400 dates"

// `zone` is an IANA name, and `dates` overrides the week.
pub data Hours { zone: Text, week: Week, dates: Dates = Map() }

// Hours whose zone has been looked up. That's slow, so keep one of these for a loop.
pub type Calendar { pub readonly hours: Hours, zone: Zone }

pub fn Calendar.new(take hours: Hours) -> Calendar {
  found = tzdata.load(hours.zone) else panic("only a known zone is saved")
  Calendar { hours, zone: found }
}

pub fn Calendar.date_at(self, at: Moment) -> Date { @zone.to_local(at).date }
pub fn Calendar.start_of(self, date: Date) -> Moment { @zone.start_of_day(date) }

// The first moment when the clocks show this time on this date, or anything later.
fn Calendar.first_showing(self, date: Date, shown: ClockTime) -> Moment {
  wall = LocalTime { date, time: TimeOfDay.parse(shown) else panic("a ClockTime is a time") }
  match @zone.to_moment(wall) {
    :unique(at) | :ambiguous(at, _) => at
    :skipped(before_jump, _) => @zone.next_change(before_jump) else panic("the clocks jump")
  }
}

// From `opens_at` until just before `closes_at`.
pub data Opening { opens_at: Moment, closes_at: Moment }

// Returns none if the center is closed all day, as it is if the clocks skip the whole shift.
pub fn Calendar.opening_on(self, date: Date) -> Opening? {
  shift = try match @hours.dates.get(date) {
    some(listed) => listed
    none => @hours.week.on(date)
  }

  (opens_at, closes_at) = (@first_showing(date, shift.open), @first_showing(date, shift.close))
  if opens_at < closes_at { Opening { opens_at, closes_at } } else { none }
}

// When the center next closes, or none if it's closed at that time.
pub fn Calendar.closes_at(self, at: Moment) -> Moment? {
  opening = try @opening_on(@date_at(at))
  if opening.opens_at <= at < opening.closes_at { opening.closes_at } else { none }
}

pub fn Calendar.is_open(self, at: Moment) -> Bool { @closes_at(at) is not none }

// The next opening after `now`, however far off it is.
pub fn Calendar.opens_at(self, now: Moment) -> Moment? {
  if @hours.week == Week {} {
    return @hours.dates.keys().filter_map(date => @opens_after(date, now)).min()
  }

  // Only a listed date or a change of the clocks can put it off for another week.
  var date = @date_at(now)
  loop {
    if @opens_after(date, now) is some(at) { return at }
    date = try date.plus_days(1)
  }
}

fn Calendar.opens_after(self, date: Date, now: Moment) -> Moment? {
  at = try @opening_on(date)?.opens_at
  if at > now { at } else { none }
}
