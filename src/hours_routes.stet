// Managers say when the center is open.
import error
import format { Flat }
import json { Json }
import time { Timestamp }
import tzdata
import server/http { Anyone, Request, Response }
import server/verbs { Verbs }
import ./bookings
import ./day_end
import ./hours { Calendar, Dates, Hours, Week }
import ./roles { Manager }
import ./state { database }

pub fn add_routes(edit router: http.Router<Text>) {
  router.read("GET /hours", show)
  router.write("PUT /hours", set)
}

data HoursView { zone: Text, week: Week, dates: Dates, closes_at: Timestamp?, opens_at: Timestamp? }
HoursView is Json { writes_null = true }

fn view(calendar: Calendar, now: Moment) -> HoursView {
  HoursView {
    zone: calendar.hours.zone,
    week: calendar.hours.week,
    dates: calendar.hours.dates,
    closes_at: calendar.closes_at(now).map(at => Timestamp.of(at)),
    opens_at: calendar.opens_at(now).map(at => Timestamp.of(at)),
  }
}

fn show(_: Anyone, request: Request) -> HoursView {
  clock = Clock.now()
  database.read(request, state => view(error.found(state.calendar()), clock))
}

type ZoneName = Text where tzdata.load(it) is not none, "must be a time zone's IANA name"
data NewHours is Json { zone: ZoneName, week: Week, dates: Dates? = none }
data Changed is Json { hours: Flat<HoursView>, bookings_outside: Int }

fn set(manager: Manager, request: Request, new: NewHours) -> Response {
  calendar = Calendar(Hours { zone: new.zone, week: new.week, dates: new.dates else Map() })

  // There's no limit on how many days have bookings, and the kiosk waits for a change. So they're
  // counted first, and the change adds those made meanwhile, which have later ids.
  clock = Clock.now()
  (counted, newest) = database.read(request, state => {
    newest_id = copy state.appointments.all().reversed().limit(1).keys().first()
    (bookings.count_outside(state, calendar, clock), newest_id)
  })

  database.write(request, manager, (state, tx) => {
    meanwhile = state.appointments.all().after(newest).values()
    day_end.set_hours(edit state, calendar.hours, tx.now)
    http.json_of(200, Changed {
      hours: Flat(view(calendar, tx.now)),
      bookings_outside: counted + meanwhile.count(booked => booked.is_outside(calendar, clock)),
    })
  })
}
