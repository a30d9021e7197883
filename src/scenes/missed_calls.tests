import server/scenarios { move_clock }
import ./steps { call, called, miss, open, serve, status_of, take_ticket, with_center }

with scenarios

test "someone who misses a call gets exactly one more" {
  with_center(center => {
    ticket = take_ticket(center.kiosk, "stamp")
    _ = open(center.ann, "1", ["stamp"])
    expect called(center.ann, "1") == 1
    expect miss(center.bo, "1", 1).status() == 403
    expect miss(center.ann, "1", 1).text_at("status") == "missed_once"

    // A second press of the button doesn't use up the second call.
    expect miss(center.ann, "1", 1).status() == 409
    move_clock(2m)
    expect called(center.ann, "1") == 1
    expect status_of(ticket) == "called_again"
    expect miss(center.ann, "1", 1).text_at("status") == "no_show"

    move_clock(1h)
    expect call(center.ann, "1").json_at("ticket") == "null"
  })
}

test "a walk-in has two minutes to come back, and is then ahead of later tickets at any counter" {
  with_center(center => {
    first = take_ticket(center.kiosk, "stamp")
    for _ in 0..3 { _ = take_ticket(center.kiosk, "stamp") }
    _ = open(center.ann, "1", ["stamp"])
    _ = miss(center.ann, "1", called(center.ann, "1"))
    expect serve(center.ann, "1", 115s) == 2
    expect serve(center.ann, "1", 5s) == 3
    expect center.ann.delete("/counters/1").status() == 204

    _ = open(center.bo, "2", ["stamp"])
    expect serve(center.bo, "2") == 1
    expect status_of(first) == "served"
  })
}

test "a second call still comes once a fast clock is put right" {
  with_center(center => {
    move_clock(240h)
    for _ in 0..2 { _ = take_ticket(center.kiosk, "stamp") }
    _ = open(center.ann, "1", ["stamp"])
    _ = miss(center.ann, "1", called(center.ann, "1"))
    move_clock(-each(1h, 240h))

    move_clock(2m)
    expect called(center.ann, "1") == 1
  })
}
