// People who check in before their time.
import json
import server/scenarios { Reply, anonymous, move_clock }
import ./steps {
  Center, book, book_at, call, called, check_in, from_now, look_up, miss, open, take_ticket,
  with_center,
}

with scenarios

// Ann has counter 1, and Bo has counter 2.
fn with_two_counters(errands: List<Text>, scene: fn(Center)) {
  with_center(center => {
    _ = open(center.ann, "1", errands)
    _ = open(center.bo, "2", errands)
    scene(center)
  })
}

// Checks what a new ticket says, and that looking it up, the board and the report all agree.
fn check_issued(center: Center, ticket: Reply, number: Int, place: Int, wait: Int) {
  for shown in [ticket, look_up(ticket)] {
    expect shown.int_at("number") == number and shown.int_at("place") == place
    expect shown.int_at("estimated_wait_seconds") == wait
  }

  row = json.object().put("number", number).put("errand", "passport").put("place", place)
  expect anonymous().get("/board").contains(row.put("estimated_wait_seconds", wait).finish())
  report = center.manager.get("/reports/tickets")
  expect report.int_at("tickets.{number - 1}.estimated_seconds") == wait
}

test "an early holder at an idle center has no wait" {
  with_two_counters(["passport"], center => {
    ticket = check_in(center.kiosk, book(center.ann, "passport", 5m))
    check_issued(center, ticket, number: 1, place: 1, wait: 0)
    expect called(center.ann, "1") == 1
    expect center.manager.get("/reports/tickets").int_at("tickets.0.actual_seconds") == 0
  })
}

test "an early holder and a walk-in are each called to one of two counters" {
  with_two_counters(["passport"], center => {
    booked = book(center.ann, "passport", 5m)
    expect take_ticket(center.kiosk, "passport").int_at("number") == 1
    check_issued(center, check_in(center.kiosk, booked), number: 2, place: 2, wait: 0)
    expect called(center.ann, "1") == 1
    expect called(center.bo, "2") == 2
  })
}

test "an early holder behind three walk-ins is told what a look-up says" {
  with_two_counters(["passport"], center => {
    booked = book(center.ann, "passport", 15m)
    for number in 1..=3 {
      expect take_ticket(center.kiosk, "passport").int_at("number") == number
    }

    check_issued(center, check_in(center.kiosk, booked), number: 4, place: 4, wait: 600)
  })
}

fn check_held(answer: Reply, needed_for: Reply) {
  expect answer.json_at("ticket") == "null"
    and answer.text_at("held_until") == needed_for.text_at("at")
}

test "of two counters that are kept for two bookings, one calls the holder who is here" {
  with_two_counters(["passport"], center => {
    booked = [5m, 8m].map(delay => book(center.ann, "passport", delay))
    check_issued(center, check_in(center.kiosk, booked[0]), number: 1, place: 1, wait: 0)
    expect called(center.ann, "1") == 1
    check_issued(center, take_ticket(center.kiosk, "passport"), number: 2, place: 1, wait: 600)
    check_held(call(center.bo, "2"), booked[1])
  })
}

test "so it does if both bookings are for the same time, whichever holder is here" {
  with_two_counters(["passport"], center => {
    at = from_now(5m)
    booked = [0, 1].map(_ => book_at(center.ann, "passport", at))
    check_issued(center, check_in(center.kiosk, booked[each(0, 1)]), number: 1, place: 1, wait: 0)
    expect called(center.ann, "1") == 1
  })
}

test "an early holder doesn't get one of two counters that two earlier bookings need" {
  with_two_counters(["passport"], center => {
    booked = [5m, 6m, 8m].map(delay => book(center.ann, "passport", delay))
    check_issued(center, check_in(center.kiosk, booked[2]), number: 1, place: 1, wait: 900)
    check_held(call(center.ann, "1"), booked[1])
    check_held(call(center.bo, "2"), booked[1])
  })
}

test "an early holder doesn't get a lone counter that an earlier booking needs" {
  with_center(center => {
    _ = open(center.ann, "1", ["passport"])
    booked = [5m, 8m].map(delay => book(center.ann, "passport", delay))
    check_issued(center, check_in(center.kiosk, booked[1]), number: 1, place: 1, wait: 900)
    check_held(call(center.ann, "1"), booked[0])
  })
}

test "a walk-in who fits still goes first, and the other counter calls the early holder" {
  with_two_counters(["passport", "stamp"], center => {
    booked = [5m, 8m].map(delay => book(center.ann, "passport", delay))
    expect take_ticket(center.kiosk, "stamp").int_at("number") == 1
    check_issued(center, check_in(center.kiosk, booked[0]), number: 2, place: 1, wait: 0)
    expect called(center.ann, "1") == 1
    expect called(center.bo, "2") == 2
  })
}

test "someone who missed an early call isn't called by a held counter before their time" {
  with_two_counters(["passport"], center => {
    booked = [5m, 8m].map(delay => book(center.ann, "passport", delay))
    _ = check_in(center.kiosk, booked[0])
    _ = take_ticket(center.kiosk, "passport")
    expect miss(center.ann, "1", called(center.ann, "1")).int_at("number") == 1
    check_held(call(center.ann, "1"), booked[1])
    move_clock(5m)
    expect called(center.ann, "1") == 1
  })
}
