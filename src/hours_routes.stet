// Managers say when the center is open.
import error
import json { Json }
import time { Timestamp }
import tzdata
import server/http { Anyone, Request, Response }
import server/verbs { Verbs }
import ./hours { Calendar, Dates, Hours, Week }
import ./roles { Manager }
import ./state { database, hours_key }

pub fn add_routes(edit router: http.Router<Text>) {
  router.read("GET /hours", show)
  router.write("PUT /hours", set)
}

data HoursView { zone: Text, week: Week, dates: Dates, closes_at: Timestamp?, opens_at: Timestamp? }
HoursView is Json { writes_null = true }

fn view(calendar: Calendar, now: Moment) -> HoursView {
  HoursView {
    zone: calendar.hours.zone,
    week: calendar.hours.week,
    dates: calendar.hours.dates,
    closes_at: calendar.closes_at(now).map(at => Timestamp.of(at)),
    opens_at: calendar.opens_at(now).map(at => Timestamp.of(at)),
  }
}

fn show(_: Anyone, request: Request) -> HoursView {
  clock = Clock.now()
  database.read(request, state => view(error.found(state.calendar()), clock))
}

type ZoneName = Text where tzdata.load(it) is not none, "must be a time zone's IANA name"
data NewHours is Json { zone: ZoneName, week: Week, dates: Dates? = none }

fn set(manager: Manager, request: Request, new: NewHours) -> Response {
  calendar = Calendar(Hours { zone: new.zone, week: new.week, dates: new.dates else Map() })
  database.write(request, manager, (state, tx) => {
    state.hours.put(hours_key, calendar.hours)
    http.json_of(200, view(calendar, tx.now))
  })
}
