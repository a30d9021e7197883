import tasks
import server/scenarios { move_clock }
import ./steps {
  book, book_at, call, called, check_in, miss, open, refusal, serve, status_of, take_ticket,
  tuesday, with_center, with_counter_at,
}

with scenarios

test "check-in is open from an hour before until 15 minutes after" {
  with_center(center => {
    booked = [0, 1, 2].map(_ => book(center.ann, "stamp", 2h))
    move_clock(59m)
    expect check_in(center.kiosk, booked[0]).text_at("error") == "too_early"
    move_clock(1m)
    expect check_in(center.kiosk, booked[0]).text_at("appointment_at") == booked[0].text_at("at")
    move_clock(74m)
    expect check_in(center.kiosk, booked[1]).int_at("number") == 2
    move_clock(2m)
    expect check_in(center.kiosk, booked[2]).text_at("error") == "too_late"
  })
}

test "an appointment gives one ticket, even at two kiosks at once, and then can't be canceled" {
  with_center(center => {
    booked = book(center.ann, "stamp", 5m)
    statuses =
      simulate(only: [], () => tasks.map_index(2, _ => check_in(center.kiosk, booked).status()))
    expect statuses.sorted() == [201, 409]
    expect center.ann.delete("/appointments/{booked.text_at("id")}").status() == 409
    expect center.ann.get("/appointments").int_at("appointments.0.ticket") == 1
  })
}

test "due appointments go ahead of every walk-in, the earliest first" {
  with_center(center => {
    (sooner, later) = (book(center.ann, "passport", 4m), book(center.ann, "stamp", 5m))
    _ = take_ticket(center.kiosk, "stamp")
    _ = take_ticket(center.kiosk, "stamp")
    _ = open(center.ann, "1", ["stamp", "passport"])
    _ = miss(center.ann, "1", called(center.ann, "1"))
    expect check_in(center.kiosk, later).int_at("number") == 3
    expect check_in(center.kiosk, sooner).int_at("number") == 4
    move_clock(5m)
    expect [0, 1, 2, 3].map(_ => serve(center.ann, "1")) == [4, 3, 1, 2]
  })
}

test "a due appointment's second call also goes ahead of walk-ins" {
  with_center(center => {
    _ = take_ticket(center.kiosk, "stamp")
    _ = check_in(center.kiosk, book(center.ann, "stamp", 1m))
    move_clock(1m)
    _ = open(center.ann, "1", ["stamp"])
    expect miss(center.ann, "1", called(center.ann, "1")).int_at("number") == 2
    expect called(center.ann, "1") == 2
    move_clock(2m)
    expect miss(center.ann, "1", 2).text_at("status") == "no_show"
    expect called(center.ann, "1") == 1
  })
}

test "someone who is early is called by an idle counter, but can't lose their ticket before their time" {
  with_center(center => {
    _ = check_in(center.kiosk, book(center.ann, "stamp", 30m))
    _ = take_ticket(center.kiosk, "stamp")
    _ = open(center.ann, "1", ["stamp"])
    expect serve(center.ann, "1") == 2
    expect miss(center.ann, "1", called(center.ann, "1")).int_at("number") == 1
    move_clock(29m)
    expect call(center.ann, "1").json_at("ticket") == "null"
    move_clock(1m)
    expect called(center.ann, "1") == 1
  })
}

test "clearing the queue uses up the booking of someone who is early" {
  with_counter_at(tuesday("10:00"), center => {
    _ = open(center.ann, "1", ["passport", "stamp"])
    booked = book_at(center.ann, "passport", tuesday("10:30"))
    ticket = check_in(center.kiosk, booked)
    expect center.manager.post("/queue/clear", "").int_at("turned_away") == 1
    expect status_of(ticket) == "turned_away"
    expect refusal(check_in(center.kiosk, booked)) == "409 checked_in"
    expect take_ticket(center.kiosk, "passport").int_at("number") == 2
  })
}
