import tasks
import server/scenarios { Reply, anonymous }
import ./steps {
  book_at, called, check_in, march, offer, open, refusal, set_clock, take_ticket,
  take_ticket_anyway, wait_on, with_hours,
}

with scenarios

// A new ticket's number, place and wait in seconds.
fn printed(ticket: Reply) -> (Int, Int, Int?) {
  (ticket.int_at("number"), ticket.int_at("place"), wait_on(ticket))
}

test "no walk-in gets a ticket while we're closed, but the line is still served" {
  with_hours(center => {
    set_clock(march(1, "08:59:59"))
    expect refusal(take_ticket(center.kiosk, "passport")) == "409 closed"
    expect refusal(take_ticket_anyway(center.kiosk, "passport")) == "409 closed"
    expect refusal(take_ticket(center.kiosk, "stamp")) == "409 closed"
    expect refusal(take_ticket(center.kiosk, "haircut")) == "422 unknown_errand"

    set_clock(march(1, "09:00"))
    expect printed(take_ticket(center.kiosk, "passport")) == (1, 1, 0)

    set_clock(march(1, "17:00"))
    expect refusal(take_ticket(center.kiosk, "passport")) == "409 closed"
    expect anonymous().get("/board").int_at("waiting.0.estimated_wait_seconds") == 0
    expect called(center.ann, "1") == 1
  })
}

test "a wait that would last until closing is the customer's choice" {
  is_in_time = each(false, true)
  with_hours(center => {
    set_clock(march(1, if is_in_time { "16:39:59" } else { "16:40" }))
    expect printed(take_ticket(center.kiosk, "passport")) == (1, 1, 0)
    expect printed(take_ticket(center.kiosk, "passport")) == (2, 2, 600)

    board = anonymous().get("/board")
    third = take_ticket(center.kiosk, "passport")
    if is_in_time {
      expect printed(third) == (3, 3, 1200)
    } else {
      expect refusal(third) == "409 unlikely_today"
      expect anonymous().get("/board").body == board.body
      expect center.manager.get("/reports/tickets").int_at("tickets.size") == 2
      expect printed(take_ticket_anyway(center.kiosk, "passport")) == (3, 3, 1200)
    }
  })
}

test "so is a ticket that no open counter handles" {
  with_hours(center => {
    set_clock(march(1, "10:00"))
    expect refusal(take_ticket(center.kiosk, "stamp")) == "409 no_counter"
    expect center.ann.delete("/counters/1").status() == 204
    expect refusal(take_ticket(center.kiosk, "passport")) == "409 no_counter"

    ticket = take_ticket_anyway(center.kiosk, "passport")
    expect ticket.int_at("number") == 1 and wait_on(ticket) is none
  })
}

test "a ticket that's too far back for an estimate is unlikely today" {
  with_hours(center => {
    set_clock(march(1, "09:00"))
    _ = offer(center.manager, "passport", 240)
    for _ in 0..7 { _ = take_ticket_anyway(center.kiosk, "passport") }
    expect refusal(take_ticket(center.kiosk, "passport")) == "409 unlikely_today"
    expect wait_on(take_ticket_anyway(center.kiosk, "passport")) is none
  })
}

test "check-in ignores the hours, and the counters" {
  with_hours(center => {
    booked = book_at(center.ann, "stamp", march(1, "09:00"))
    expect check_in(center.kiosk, booked).int_at("number") == 1
  })
}

test "of walk-ins who come together, only as many as fit get tickets" {
  with_hours(center => {
    set_clock(march(1, "16:40"))
    replies =
      simulate(only: [], () => tasks.map_index(4, _ => take_ticket(center.kiosk, "passport")))
    issued = replies.filter(reply => reply.status() == 201).map(reply => printed(reply))
    expect issued.sorted_by(each => each.0) == [(1, 1, 0), (2, 2, 600)]
    expect replies.count(reply => reply.contains("unlikely_today")) == 2
  })
}
