fn utc(text: Str) -> Moment { time.parse("{text}:00Z") else panic("that's a time") }
fn day(text: Str) -> Date { Date.parse(text) else panic("that's a date") }

fn every_day(open: ClockTime, close: ClockTime) -> Week {
  shift = Shift { open, close }
  Week { mon: shift, tue: shift, wed: shift, thu: shift, fri: shift, sat: shift, sun: shift }
}

fn in_berlin(take week: Week, take dates: Dates = Map()) -> Calendar {
  Calendar(Hours { zone: "Europe/Berlin", week, dates })
}

const office = Shift { open: "09:00", close: "17:00" }

test "we're open from the opening until just before the close" {
  calendar = in_berlin(Week { mon: office })
  (opens, closes) = (utc("2027-03-01T08:00"), utc("2027-03-01T16:00"))
  expect not calendar.is_open(opens - 1us) and not calendar.is_open(closes)
  expect calendar.closes_at(opens) == closes and calendar.closes_at(closes - 1us) == closes
  expect calendar.opens_at(opens - 1us) == opens
  expect calendar.opens_at(opens) == utc("2027-03-08T08:00")
}

test "each weekday has its own hours" {
  index = each(0..7)
  name = ["mon", "tue", "wed", "thu", "fri", "sat", "sun"][index]
  calendar = in_berlin(json.decode<Week>(json.object().put(name, office).finish()))
  for i in 0..7 {
    expect calendar.is_open(utc("2027-03-01T12:00") + 24h * i) == (i == index)
  }
}

test "a date overrides the week" {
  short = Shift { open: "10:00", close: "12:00" }
  dates: Dates = Map.of_pairs([(day("2027-03-01"), none), (day("2027-03-02"), some(short))])
  calendar = in_berlin(every_day("09:00", "17:00"), dates)
  expect not calendar.is_open(utc("2027-03-01T12:00"))
  expect calendar.opens_at(utc("2027-03-01T07:00")) == utc("2027-03-02T09:00")
  expect calendar.closes_at(utc("2027-03-02T09:00")) == utc("2027-03-02T11:00")
}

test "the next opening is found however far off it is" {
  now = utc("2027-03-01T07:00")
  expect in_berlin(Week {}).opens_at(now) is none

  far = ["9000-01-01", "2020-01-01", "2500-01-01"].map(text => (day(text), some(office)))
  expect in_berlin(Week {}, Map.of_pairs(far)).opens_at(now) == utc("2500-01-01T08:00")

  var mondays = Map<Date, Shift?>()
  for week in 0..400 { mondays[time.date(now + 168h * week)] = none }
  expect in_berlin(Week { mon: office }, mondays).opens_at(now) == utc("2034-10-30T08:00")
}

test "a skipped time is the moment of the jump, and a repeated one is the first" {
  calendar = in_berlin(every_day("02:30", "02:45"))
  expect calendar.opens_at(utc("2027-03-27T12:00")) == utc("2027-03-29T00:30")
  expect calendar.closes_at(utc("2027-10-31T00:30")) == utc("2027-10-31T00:45")
  expect not calendar.is_open(utc("2027-10-31T01:30"))

  night = in_berlin(every_day("02:30", "04:00"))
  expect night.opens_at(utc("2027-03-27T12:00")) == utc("2027-03-28T01:00")
  expect night.closes_at(utc("2027-10-31T01:10")) == utc("2027-10-31T03:00")
}

// The first moment when the zone's clocks show that time or later, as NOTES.md words it. This looks
// for it a quarter of an hour at a time.
fn plain_first_showing(local: Zone, date: Date, shown: Str) -> Moment {
  var at = date.start_of_day() - 15h
  while local.format("%F %H:%M", at) < "{date} {shown}" { at += 15m }
  at
}

test "in every zone, the hours agree with the clocks on the days around a change" {
  set_time_limit(120s)
  shifts: List<Shift> = [
    Shift { open: "00:00", close: "00:30" },
    Shift { open: "00:30", close: "02:15" },
    Shift { open: "02:15", close: "23:30" },
    Shift { open: "23:15", close: "23:45" },
  ]

  since = utc(each("2027-01-01T00:00", "2027-07-01T00:00"))
  var tried = Set<(Moment, Int)>()
  for name in tzdata.names() {
    local = tzdata.load(name) else panic("it's listed")
    change = local.next_change(since) else continue
    if not tried.add((change, local.offset_at(change).seconds)) { continue }  // Many are alike.
    for shift in shifts {
      calendar = Calendar(Hours { zone: name, week: every_day(shift.open, shift.close) })
      openings = [-2, -1, 0, 1, 2, 3].map(days => time.date(change + 24h * days)).map(date => {
        (
          plain_first_showing(local, date, shift.open),
          plain_first_showing(local, date, shift.close),
        )
      })

      for step in -16..16 {
        at = change + 15m * step
        expect calendar.closes_at(at) == openings.first_where(((from, to)) => from <= at < to)?.1
        expect calendar.opens_at(at) == openings.first_where(((from, to)) => at < from < to)?.0
      }
    }
  }
}
