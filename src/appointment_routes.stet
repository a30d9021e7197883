// Clerks keep the appointment book.
import json { Json }
import time
import server/http { Request, Response }
import server/verbs { Verbs }
import ./appointment { Appointment }
import ./bookings
import ./names { Label, Slug }
import ./paging { Period }
import ./roles { Clerk }
import ./state { database }

pub fn add_routes(edit router: http.Router<Text>) {
  router.read("GET /appointments", list)
  router.write("POST /appointments", book)
  router.write("DELETE /appointments/:id", cancel)
}

data AppointmentView {
  id: Text,
  errand: Text,
  at: Moment,
  name: Text,
  ticket: Int?,
  outside_hours: Bool,
}

AppointmentView is Json { writes_null = true }

fn view(id: Str, booked: Appointment, outside_hours: Bool) -> AppointmentView {
  AppointmentView {
    id,
    errand: booked.errand,
    at: booked.at,
    name: booked.name,
    ticket: booked.ticket,
    outside_hours,
  }
}

data Appointments { appointments: List<AppointmentView>, next: Text? }
Appointments is Json { writes_null = true }

fn list(_: Clerk, request: Request, period: Period, wanted: paging.Wanted) -> Appointments {
  clock = Clock.now()
  database.read(request, state => {
    calendar = state.calendar()
    rows = state.appointments.all_by(it => it.at).from(period.start()).before(period.end())
    page = rows.page(wanted.cursor, wanted.limit, (id, booked) => {
      view(id, booked, outside_hours: calendar is some(known) and booked.is_outside(known, clock))
    })

    Appointments { appointments: page.items, next: page.next }
  })
}

// An offset can carry a time past the last year that RFC 3339 can write.
type Time = Moment where it.ms() <= time.max_millis, "must be before the year 10000"

data Booking is Json { errand: Slug, at: Time, name: Label }

fn book(clerk: Clerk, request: Request, booking: Booking) -> Response {
  database.write(request, clerk.caller, (state, tx) => {
    id = tx.new_id()
    booked = Appointment { errand: booking.errand, at: booking.at, name: booking.name }
    bookings.book(edit state, id, booked, tx.now)
    http.json_of(201, view(id, booked, outside_hours: false))
  })
}

fn cancel(clerk: Clerk, request: Request, id: Str) -> Response {
  database.write(request, clerk.caller, (state, _) => {
    bookings.cancel(edit state, id)
    http.empty(204)
  })
}
