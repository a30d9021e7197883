import server/scenarios { Reply, anonymous, move_clock }
import ./steps { book, called, check_in, look_up, miss, open, take_ticket, wait_on, with_center }

with scenarios

// A ticket's place, and its estimated wait in minutes. Each request takes a few milliseconds.
fn place_and_minutes(ticket: Reply) -> (Int, Int?) {
  (ticket.int_at("place"), wait_on(ticket).map(seconds => (seconds + 1) / 60))
}

test "a ticket has a place at once, and an estimate once a counter handles its errand" {
  with_center(center => {
    tickets = ["passport", "stamp", "passport"].map(errand => take_ticket(center.kiosk, errand))
    expect tickets.map(ticket => place_and_minutes(ticket)) == [(1, none), (1, none), (2, none)]

    _ = open(center.ann, "1", ["passport"])
    expect tickets.map(ticket => place_and_minutes(look_up(ticket))) == [(1, 0), (1, none), (2, 10)]
    _ = open(center.ann, "1", ["passport", "stamp"])
    expect tickets.map(ticket => place_and_minutes(look_up(ticket))) == [(1, 0), (1, 10), (2, 12)]
    _ = open(center.bo, "2", ["passport"])
    expect tickets.map(ticket => place_and_minutes(look_up(ticket))) == [(1, 0), (1, 0), (2, 2)]
  })
}

test "an estimate counts down with the service in progress, but not to nothing" {
  with_center(center => {
    _ = open(center.ann, "1", ["passport"])
    (first, second) = (take_ticket(center.kiosk, "passport"), take_ticket(center.kiosk, "passport"))
    _ = called(center.ann, "1")
    expect look_up(first).json_at("place") == "null"
    move_clock(4m)
    expect place_and_minutes(look_up(second)) == (1, 6)
    move_clock(20m)
    expect place_and_minutes(look_up(second)) == (1, 1)
  })
}

test "an estimate allows for bookings, and for the gap that's too short before one" {
  with_center(center => {
    _ = open(center.ann, "1", ["passport"])
    booked = book(center.ann, "passport", 15m)
    expect place_and_minutes(take_ticket(center.kiosk, "passport")) == (1, 0)
    second = take_ticket(center.kiosk, "passport")
    expect place_and_minutes(second) == (2, 25)

    // Once they're here, they can be called early, and they take a place.
    expect place_and_minutes(check_in(center.kiosk, booked)) == (2, 10)
    expect place_and_minutes(look_up(second)) == (3, 20)
  })
}

test "the board shows calls and the line in order, with no ticket's id" {
  with_center(center => {
    _ = open(center.ann, "1", ["passport"])
    tickets = [0, 1, 2].map(_ => take_ticket(center.kiosk, "passport"))
    _ = miss(center.ann, "1", called(center.ann, "1"))
    _ = called(center.ann, "1")

    board = anonymous().get("/board")
    expect board.json_at("called") == `[{"number":2,"counter":"1"}]`
    expect board.int_at("waiting.0.number") == 1 and board.int_at("waiting.1.number") == 3
    expect board.int_at("waiting.1.place") == 2
    expect not tickets.any(ticket => board.contains(ticket.text_at("id")))
  })
}

test "there's no estimate beyond a day" {
  with_center(center => {
    _ = steps.offer(center.manager, "exam", 240)
    _ = open(center.ann, "1", ["exam"])
    for i in 0..7 {
      expect place_and_minutes(take_ticket(center.kiosk, "exam")) == (i + 1, i * 240)
    }

    expect place_and_minutes(take_ticket(center.kiosk, "exam")) == (8, none)
  })
}

// The store's time stands still through a step back of up to a minute, and follows a larger one.
test "a new ticket, its look-up and the board agree after the clock is set back" {
  with_center(center => {
    _ = open(center.ann, "1", ["passport"])
    _ = take_ticket(center.kiosk, "passport")
    _ = called(center.ann, "1")
    move_clock(-each(5s, 59s, 61s, 1h))

    ticket = take_ticket(center.kiosk, "passport")
    wait = ticket.int_at("estimated_wait_seconds")
    expect look_up(ticket).int_at("estimated_wait_seconds") == wait
    expect anonymous().get("/board").int_at("waiting.0.estimated_wait_seconds") == wait
  })
}

test "a service isn't expected to take longer because the clock is set back" {
  with_center(center => {
    _ = open(center.ann, "1", ["passport"])
    _ = take_ticket(center.kiosk, "passport")
    _ = called(center.ann, "1")
    move_clock(-1h)
    expect place_and_minutes(take_ticket(center.kiosk, "passport")) == (1, 10)
  })
}
