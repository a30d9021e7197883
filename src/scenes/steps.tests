// Helpers for the tests that run the real server, on a simulated network, disk and clock.
import json
import time
import server/scenarios { Reply, TestClient, anonymous, as_user, checkpoint, main_host, move_clock }
import ../main

pub fn with_server(scene: fn()) {
  scenarios.run(main.main, settings: ["ADMIN_NAME=admin", "ADMIN_PASSWORD=admin password"], scene)
}

pub fn try_login(name: Str, password: Str) -> Reply {
  anonymous().post("/login", json.object().put("name", name).put("password", password).finish())
}

pub fn log_in(name: Str) -> TestClient {
  as_user(name).with_login(try_login(name, "{name} password"))
}

pub fn offer(manager: TestClient, errand: Str, minutes: Int) -> Reply {
  manager.put(
    "/errands/{errand}",
    json.object().put("name", errand).put("minutes", minutes).finish(),
  )
}

pub fn add_account(manager: TestClient, name: Str, role: Str) -> Reply {
  account = json.object().put("name", name).put("password", "{name} password").put("role", role)
  manager.post("/accounts", account.finish())
}

pub fn hire(manager: TestClient, name: Str, role: Str) -> TestClient {
  expect add_account(manager, name, role).status() == 201
  log_in(name)
}

pub data Center { manager: TestClient, kiosk: TestClient, ann: TestClient, bo: TestClient }

// Ann and Bo are clerks. A passport takes 10 minutes, and a stamp takes 2.
pub fn set_up_center() -> Center {
  manager = hire(log_in("admin"), "mona", "manager")
  expect offer(manager, "passport", 10).status() == 200
  expect offer(manager, "stamp", 2).status() == 200
  Center {
    manager,
    kiosk: hire(manager, "door", "kiosk"),
    ann: hire(manager, "ann", "clerk"),
    bo: hire(manager, "bo", "clerk"),
  }
}

pub fn with_center(scene: fn(Center)) { with_server(() => scene(set_up_center())) }

pub fn take_ticket(kiosk: TestClient, errand: Str) -> Reply {
  kiosk.post("/tickets", json.object().put("errand", errand).finish())
}

pub fn take_ticket_anyway(kiosk: TestClient, errand: Str) -> Reply {
  kiosk.post("/tickets", json.object().put("errand", errand).put("anyway", true).finish())
}

pub fn refusal(reply: Reply) -> Text { "{reply.status()} {reply.text_at("error")}" }

// What the holder of a ticket sees now.
pub fn look_up(ticket: Reply) -> Reply { anonymous().get("/tickets/{ticket.text_at("id")}") }

// The estimate that a ticket shows, in seconds.
pub fn wait_on(ticket: Reply) -> Int? {
  json.decode<Int?>(ticket.json_at("estimated_wait_seconds"))
}

pub fn status_of(ticket: Reply) -> Text { look_up(ticket).text_at("status") }

pub fn open(clerk: TestClient, counter: Str, errands: List<Text>) -> Reply {
  clerk.put("/counters/{counter}", json.object().put("errands", errands).finish())
}

pub fn call(clerk: TestClient, counter: Str) -> Reply { clerk.post("/counters/{counter}/call", "") }

// Calls the next customer, and returns their number.
pub fn called(clerk: TestClient, counter: Str) -> Int {
  call(clerk, counter).int_at("ticket.number")
}

pub fn finish(clerk: TestClient, counter: Str, number: Int) -> Reply {
  clerk.post("/counters/{counter}/finish", json.object().put("ticket", number).finish())
}

// Calls the next customer, serves them for that long, and returns their number.
pub fn serve(clerk: TestClient, counter: Str, time: Duration = 0s) -> Int {
  number = called(clerk, counter)
  move_clock(time)
  expect finish(clerk, counter, number).status() == 200
  number
}

pub fn miss(clerk: TestClient, counter: Str, number: Int) -> Reply {
  clerk.post("/counters/{counter}/miss", json.object().put("ticket", number).finish())
}

pub fn recall(clerk: TestClient, counter: Str, number: Int) -> Reply {
  clerk.post("/counters/{counter}/recall", json.object().put("ticket", number).finish())
}

pub fn from_now(delay: Duration) -> Moment { Moment.from_ms(checkpoint().at) + delay }

// Books an appointment for that long from now.
pub fn book(clerk: TestClient, errand: Str, delay: Duration) -> Reply {
  book_at(clerk, errand, from_now(delay))
}

pub fn book_at(clerk: TestClient, errand: Str, at: Moment, name: Str = "Lee") -> Reply {
  booking = json.object().put("errand", errand).put("at", "{at}").put("name", name)
  clerk.post("/appointments", booking.finish())
}

pub fn check_in(kiosk: TestClient, booked: Reply) -> Reply {
  kiosk.post("/appointments/{booked.text_at("id")}/check-in", "")
}

const nine_to_five = `{"open":"09:00","close":"17:00"}`

// Monday to Friday, from 09:00 to 17:00.
pub fn office_hours(dates: Str = `{}`, zone: Str = "Europe/Berlin") -> Text {
  week = ["mon", "tue", "wed", "thu", "fri"].map(day => "\"{day}\":{nine_to_five}").join(",")
  "\{\"zone\":\"{zone}\",\"week\":\{{week}},\"dates\":{dates}}"
}

// A time in Berlin on this day of March 2027, before the clocks go forward. The 1st is a Monday.
pub fn march(day: Int, shown: Str) -> Moment {
  date = time.Date.of(2027, 3, day) else panic("that's a date")
  date.at(time.TimeOfDay.parse(shown) else panic("that's a time")) - 1h
}

// A time on Tuesday the 2nd, which is when most scenes take place.
pub fn tuesday(shown: Str) -> Moment { march(2, shown) }

pub fn set_clock(to: Moment) { move_clock(to - from_now(0s)) }

// A center with no hours, where Ann opens counter 1 for passports at that time. Its clock only
// moves when it's set.
pub fn with_counter_at(start: Moment, scene: fn(Center)) {
  with_server(() => {
    main_host().set_clock_speed(0)
    set_clock(start)
    center = set_up_center()
    expect open(center.ann, "1", ["passport"]).status() == 200
    scene(center)
  })
}

// Such a center at 08:00 on Monday, with office hours.
pub fn with_hours(scene: fn(Center)) {
  with_counter_at(march(1, "08:00"), center => {
    expect center.manager.put("/hours", office_hours()).status() == 200
    scene(center)
  })
}

// At 10:00 on Tuesday that many walk-ins take tickets for passports, and Ann calls number 1. The
// scene is given their tickets.
pub fn after_a_call(walk_ins: Size, scene: fn(Center, [Reply])) {
  with_counter_at(tuesday("10:00"), center => {
    tickets = List.filled_by(walk_ins, _ => take_ticket(center.kiosk, "passport"))
    expect called(center.ann, "1") == 1
    scene(center, tickets)
  })
}

// After that call, she reports a miss at 10:00:30.
pub fn after_a_miss(walk_ins: Size, scene: fn(Center, [Reply])) {
  after_a_call(walk_ins, (center, tickets) => {
    set_clock(tuesday("10:00:30"))
    expect miss(center.ann, "1", 1).text_at("status") == "missed_once"
    scene(center, tickets)
  })
}
