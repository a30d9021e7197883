// Fills the built server to its limits, tries the costly routes, and then kills it and checks that
// the line is still there. Then it fills others in the ways that cost the most. It's given the
// program's path in PROGRAM, and its address in URL.
import exec
import json
import settings
import tasks
import time
import web
import server/rules
import server/saved_state
import /src/appointment { Appointment }
import /src/calls
import /src/day_end
import /src/errand { Errand }
import /src/hours { Hours, Week }
import /src/kiosk
import /src/state { Counter, database, State }
import /src/ticket { Ticket }

const password = "a long password"
const errands = 100
const counters = 50
const all_day = `{"open":"00:00","close":"23:59"}`

fn start(data: Setting) -> exec.Child {
  program = settings.program("PROGRAM") else panic("PROGRAM isn't set")
  options = exec.Start {
    output: :pipe,
    error: :inherit,
    overrides: exec.any_environment(),
    settings: [
      exec.EnvVar { name: "DATA", value: data },
      exec.EnvVar { name: "ADMIN_NAME", value: "admin" },
      exec.EnvVar { name: "ADMIN_PASSWORD", value: password },
    ],
  }

  :started(server) = exec.start(program, options) else panic("the server didn't start")
  if Exec.stream(server, :output)?.next() is none { panic("the server didn't start") }
  server
}

fn send(api: web.Client, method: Str, path: Url, body: Str, status: Int) -> json.Doc {
  request = web.Request { method, body: :bytes("application/json", body.bytes) }
  :response(response) = api.send(path, request) else panic("a request got no response")
  if response.status != status { panic("a request got {response.status}, and not {status}") }
  json.parse(if status == 204 { "null".bytes } else { response.body })
}

fn book(api: web.Client, at: Moment, status: Int = 201, errand: Str = "e1") -> json.Doc {
  booking = json.object().put("errand", errand).put("at", "{at}").put("name", "n".repeat(200))
  send(api, "POST", "/appointments", booking.finish(), status)
}

fn check_in(api: web.Client, booked: json.Doc, status: Int) {
  _ = send(api, "POST", "/appointments/{booked.at("id").text()}/check-in", "", status)
}

// The numbers of the tickets on the board, in order of number.
fn numbers_in_line(api: web.Client) -> List<Int> {
  var numbers = List<Int>()
  board = send(api, "GET", "/board", "", 200)
  for ticket in board.at("waiting").items() { numbers.push(ticket.at("number").int()) }
  numbers.sorted()
}

fn log_in() -> web.Client {
  url = settings.url("URL") else panic("URL isn't set")
  var api = web.Client { site: web.site(url) }
  login = json.object().put("name", "admin").put("password", password).finish()
  api.auth =
    web.bearer_from_secret(copy send(api, "POST", "/login", login, 200).at("token").text(), url)
  api
}

// The walk-ins' errand, e0, takes four hours, and the others take a minute.
fn add_errands_and_walk_ins(api: web.Client) {
  for i in 0..errands {
    errand = json.object().put("name", "e{i}").put("minutes", if i == 0 { 240 } else { 1 })
    _ = send(api, "PUT", "/errands/e{i}", errand.finish(), 200)
  }

  for _ in 0..999 { _ = send(api, "POST", "/tickets", `{"errand":"e0"}`, 201) }
}

fn open_counters(api: web.Client) {
  opening = json.object().put("errands", List.filled_by(errands, i => "e{i}")).finish()
  for i in 0..counters { _ = send(api, "PUT", "/counters/{i}", opening, 200) }
}

// Opens all day on the most dates that can be listed, in a zone where it's about noon. Returns how
// many bookings that leaves outside.
fn set_longest_hours(api: web.Client) -> Int {
  now = Clock.now()
  behind_utc = time.time_of_day(now).hour - 12
  zone = if behind_utc < 0 { "Etc/GMT{behind_utc}" } else { "Etc/GMT+{behind_utc}" }
  dates = List.filled_by(400, i => "\"{time.date(now + 24h * i)}\":{all_day}").join(",")
  body = "\{\"zone\":\"{zone}\",\"week\":\{},\"dates\":\{{dates}}}"
  send(api, "PUT", "/hours", body, 200).at("bookings_outside").int()
}

fn stop(server: exec.Child) {
  if exec.stop(server, :term, 10s) is not :exited(0) { panic("the server didn't stop cleanly") }
}

// Every three hours there's a booking for each counter, so the walk-ins are kept waiting all day.
fn try_booked_day() {
  var server = start("booked")
  api = log_in()
  add_errands_and_walk_ins(api)
  now = Clock.now()
  for burst in 1..=8 {
    for _ in 0..counters { _ = book(api, now + 3h * burst) }
  }

  for i in 0..590 { _ = book(api, now + 2m * (i + 1)) }
  open_counters(api)

  // The last walk-in gets in, the next doesn't, and an appointment still can.
  _ = send(api, "POST", "/tickets", `{"errand":"e0"}`, 201)
  _ = send(api, "POST", "/tickets", `{"errand":"e0"}`, 409)
  check_in(api, book(api, Clock.now() + 1m), 201)
  if send(api, "POST", "/counters/0/call", "", 200).at("ticket").at("number").int() != 1001 {
    panic("a walk-in was called, though none fits")
  }

  far_day = (Clock.now() + 240h).round_down(24h)
  for i in 0..1000 { _ = book(api, far_day + 1m * i) }
  _ = book(api, far_day + 23h, 409)
  _ = send(api, "GET", "/appointments?limit=500", "", 200)
  _ = send(api, "GET", "/reports/tickets?limit=500", "", 200)
  _ = send(api, "GET", "/reports/waits", "", 200)

  _ = exec.stop(server, :kill, 0s)
  server = start("booked")
  if numbers_in_line(api) != List.filled_by(1000, i => i + 1) { panic("a ticket is lost") }
  if send(api, "POST", "/queue/clear", "", 200).at("turned_away").int() != 1000 {
    panic("the queue wasn't cleared")
  }

  stop(server)
}

// Every counter is held for a burst of bookings that comes after 949 others, an early holder
// wouldn't be done by then, and each walk-in is about to come back for a second call. A check-in is
// refused if its forecast takes a second.
fn try_early_day() {
  server = start("early")
  api = log_in()
  add_errands_and_walk_ins(api)
  now = Clock.now()
  booked = List.filled_by(949, i => book(api, now + 30m + 1500ms * i))
  burst = List.filled_by(counters, _ => book(api, now + 230m))

  _ = send(api, "PUT", "/counters/0", `{"errands":["e0"]}`, 200)
  for _ in 0..999 {
    number = send(api, "POST", "/counters/0/call", "", 200).at("ticket").at("number").int()
    _ = send(api, "POST", "/counters/0/miss", json.object().put("ticket", number).finish(), 200)
  }

  open_counters(api)
  check_in(api, book(api, now + 29m, errand: "e0"), 201)
  _ = numbers_in_line(api)

  // The 949 come early too. With the counters closed, all but the last are quick to check in.
  for i in 0..counters { _ = send(api, "DELETE", "/counters/{i}", "", 204) }
  for each in booked[1..] { check_in(api, each, 201) }
  open_counters(api)
  check_in(api, booked[0], 201)
  _ = numbers_in_line(api)

  // A recall plans for all those appointments. It takes two cancellations to spare a counter, since
  // the early holder will have one.
  for canceled in burst[..2] {
    refused = send(api, "POST", "/counters/0/recall", `{"ticket":999}`, 409)
    if refused.at("error").text() != "counter_needed" { panic("a recall was wrongly refused") }
    _ = send(api, "DELETE", "/appointments/{canceled.at("id").text()}", "", 204)
  }

  _ = send(api, "POST", "/counters/0/recall", `{"ticket":999}`, 200)
  stop(server)
}

// The rules on hours are proved of this script's changes too, and its data is from before any.
fn require_no_hours(state: State) {
  if state.calendar() is not none { panic("the store is new") }
}

// Saves 500 walk-ins for e0 who missed their calls over one minute, and 499 for e2, whose
// clerks have been clicking through it. By requests, that would take the whole minute.
fn save_missed_calls(folder: Path) {
  with saved_state.Store = database.open_in(folder) {
    database.change(rules.no_caller(), (state, _) => {
      state.errands.put("e0", Errand("e0", 240))
      state.errands.put("e1", Errand("e1", 1))
      state.errands.put("e2", Errand { name: "e2", minutes: 1, recent: [2] })
    })

    for i in 0..999 {
      errand = if i < 500 { "e0" } else { "e2" }
      database.change(rules.no_caller(), (state, tx) => {
        require_no_hours(state)
        _ = kiosk.walk_in(edit state, tx.new_id(), errand, tx.now - 1h)
      })
    }

    database.change(rules.no_caller(), (state, _) => {
      state.counters.put("0", Counter { clerk: "ann", errands: ["e0"] })
    })

    now = Clock.now()
    for number in 1..=500 {
      at = now - 90s + 120ms * number
      _ = database.change(
        rules.no_caller(),
        (state, tx) => calls.call_next(edit state, "0", tx.now),
      )
      database.change(rules.no_caller(), (state, _) => {
        if state.ticket(number).status is not :first_call(_) {
          panic("only a first miss is backdated")
        }

        calls.miss(edit state, "0", number, at)
      })
    }
  }
}

// As above, but only 42 counters are held. The others make calls while the walk-ins come back, and
// any call might free a held counter.
fn try_returns_among_calls() {
  save_missed_calls("returns")
  server = start("returns")
  api = log_in()
  now = Clock.now()
  for i in 0..949 { _ = book(api, now + 30m + 1500ms * i) }
  for _ in 0..counters { _ = book(api, now + 230m) }
  for i in 0..42 {
    _ = send(api, "PUT", "/counters/{i}", `{"errands":["e0","e1"]}`, 200)
  }

  for i in 42..counters {
    _ = send(api, "PUT", "/counters/{i}", `{"errands":["e2"]}`, 200)
    _ = send(api, "POST", "/counters/{i}/call", "", 200)
    _ = tasks.sleep(250ms)  // so that their calls come at different times
  }

  check_in(api, book(api, now + 29m, errand: "e0"), 201)
  _ = numbers_in_line(api)

  // With hours, it takes such a forecast to refuse a walk-in. The calls have made room for one.
  if set_longest_hours(api) != 0 { panic("a booking is outside the hours") }
  refused = send(api, "POST", "/tickets", `{"errand":"e0"}`, 409)
  if refused.at("error").text() != "unlikely_today" { panic("a walk-in was wrongly refused") }
  _ = send(api, "POST", "/tickets", `{"errand":"e0","anyway":true}`, 201)
  _ = send(api, "GET", "/appointments?limit=500", "", 200)
  stop(server)
}

// Saves 300 full days of bookings for e1 that nobody came for.
fn save_lapsed_bookings(folder: Path) {
  with saved_state.Store = database.open_in(folder) {
    for day in 1..=300 {
      database.change(rules.no_caller(), (state, tx) => {
        require_no_hours(state)
        state.errands.put("e1", Errand("e1", 1))
        for i in 0..1000 {
          at = tx.now - 24h * day + 1s * i
          state.appointments.insert(tx.new_id(), Appointment { errand: "e1", at, name: "Lee" })
        }
      })
    }
  }
}

fn oldest_booking(api: web.Client) -> Text {
  send(api, "GET", "/appointments", "", 200).at("appointments").item(0).at("id").text()
}

fn try_old_errand() {
  save_lapsed_bookings("old")
  server = start("old")
  api = log_in()

  // A withdrawal that's refused deletes nothing.
  oldest = oldest_booking(api)
  booked = book(api, Clock.now() + 1h)
  _ = send(api, "DELETE", "/errands/e1", "", 409)
  if oldest_booking(api) != oldest { panic("a booking is lost") }

  _ = send(api, "DELETE", "/appointments/{booked.at("id").text()}", "", 204)
  _ = send(api, "DELETE", "/errands/e1", "", 204)
  for _ in send(api, "GET", "/appointments", "", 200).at("appointments").items() {
    panic("a booking has outlived its errand")
  }

  stop(server)
}

// Saves a full center as it was left two days ago, and a booking on each of 60,000 days to come.
fn save_abandoned_day(folder: Path) {
  with saved_state.Store = database.open_in(folder) {
    database.change(rules.no_caller(), (state, _) => {
      slugs = List.filled_by(errands, i => "e{i}")
      for slug in slugs { state.errands.put(slug, Errand("e", 1)) }
      for i in 0..counters {
        state.counters.put("{i}", Counter { clerk: "ann", errands: slugs })
      }
    })

    for _ in 0..2000 {
      database.change(rules.no_caller(), (state, tx) => {
        require_no_hours(state)
        ticket = Ticket { id: tx.new_id(), errand: "e1", issued_at: tx.now - 48h }
        state.last_number += 1
        state.tickets.insert(state.last_number, ticket)
      })
    }

    for batch in 0..60 {
      database.change(rules.no_caller(), (state, tx) => {
        require_no_hours(state)
        for i in 0..1000 {
          at = tx.now + 24h * (1 + 1000 * batch + i)
          state.appointments.insert(tx.new_id(), Appointment { errand: "e1", at, name: "Lee" })
        }
      })
    }

    database.change(rules.no_caller(), (state, tx) => {
      day_end.set_hours(edit state, Hours { zone: "UTC", week: Week {} }, tx.now - 48h)
    })
  }
}

fn try_abandoned_day() {
  save_abandoned_day("abandoned")
  server = start("abandoned")
  api = log_in()
  deadline = Clock.monotonic() + 1m
  while not numbers_in_line(api).is_empty() {
    if Clock.monotonic() > deadline { panic("the day hasn't ended") }
    _ = tasks.sleep(100ms)
  }

  for _ in send(api, "GET", "/counters", "", 200).at("counters").items() {
    panic("a counter is still open")
  }

  // The longest hours cover today, and the first 399 bookings.
  if set_longest_hours(api) != 60_000 - 399 { panic("the bookings outside are miscounted") }
  stop(server)
}

// A call can't be backdated, so this notes the calls of the first 25 tickets as stalled.
fn stall_half(folder: Path) {
  with saved_state.Store = database.open_in(folder) {
    database.change(rules.no_caller(), (state, _) => {
      tickets = List.filled_by(counters / 2, i => state.ticket(i + 1))
      state.stalled_calls = tickets.filter_map(ticket => ticket.current_call())
    })
  }
}

fn count_stalled(api: web.Client) -> Int {
  var stalled = 0
  for counter in send(api, "GET", "/counters", "", 200).at("counters").items() {
    if counter.at("stalled").bool() { stalled += 1 }
  }

  stalled
}

// The line is full, every counter has a customer, and half of them are stalled.
fn try_stalled_day() {
  var server = start("stalled")
  api = log_in()
  add_errands_and_walk_ins(api)
  open_counters(api)
  for i in 0..counters {
    _ = send(api, "POST", "/counters/{i}/call", "", 200)
    _ = send(api, "POST", "/tickets", `{"errand":"e0"}`, 201)
  }

  stop(server)
  stall_half("stalled")
  server = start("stalled")
  _ = send(api, "POST", "/tickets", `{"errand":"e0"}`, 201)
  _ = send(api, "PUT", "/errands/e0", `{"name":"e0","minutes":239}`, 200)
  if count_stalled(api) != 25 { panic("the stalled counters are miscounted") }

  _ = send(api, "POST", "/counters/0/finish", `{"ticket":1}`, 200)
  _ = send(api, "POST", "/counters/1/miss", `{"ticket":2}`, 200)
  _ = send(api, "POST", "/counters/1/recall", `{"ticket":2}`, 200)
  refused = send(api, "POST", "/counters/1/miss", `{"ticket":2}`, 409)
  if refused.at("error").text() != "too_soon" { panic("a miss was wrongly refused") }
  if count_stalled(api) != 23 { panic("a report hasn't ended a stall") }
  stop(server)
}

fn main() {
  try_booked_day()
  try_early_day()
  try_returns_among_calls()
  try_old_errand()
  try_abandoned_day()
  try_stalled_day()
}
