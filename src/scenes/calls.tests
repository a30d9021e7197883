import tasks
import server/scenarios { anonymous }
import ./steps { call, called, finish, look_up, open, serve, status_of, take_ticket, with_center }

with scenarios

test "a counter calls the oldest ticket for any errand that it handles" {
  with_center(center => {
    for errand in ["passport", "stamp", "passport", "stamp"] {
      _ = take_ticket(center.kiosk, errand)
    }

    _ = open(center.ann, "1", ["stamp"])
    _ = open(center.bo, "2", ["stamp", "passport"])
    expect serve(center.ann, "1") == 2
    expect serve(center.bo, "2") == 1
    expect serve(center.bo, "2") == 3
    expect serve(center.bo, "2") == 4
    expect call(center.bo, "2").json_at("ticket") == "null"
  })
}

test "a counter has one customer at a time, and can't close on them" {
  with_center(center => {
    (first, _) = (take_ticket(center.kiosk, "stamp"), take_ticket(center.kiosk, "stamp"))
    _ = open(center.ann, "1", ["stamp"])
    expect call(center.bo, "1").status() == 403
    expect called(center.ann, "1") == 1
    expect status_of(first) == "called" and look_up(first).text_at("counter") == "1"
    expect center.ann.get("/counters").int_at("counters.0.ticket.number") == 1

    expect call(center.ann, "1").status() == 409
    expect center.ann.delete("/counters/1").status() == 409
    expect anonymous().delete("/tickets/{first.text_at("id")}").status() == 409
    expect finish(center.bo, "1", 1).status() == 403
    expect finish(center.ann, "1", 1).text_at("status") == "served"

    // A report that's sent twice mustn't finish the next customer.
    expect called(center.ann, "1") == 2
    expect finish(center.ann, "1", 1).status() == 409
  })
}

test "someone who has left isn't called" {
  with_center(center => {
    (first, _) = (take_ticket(center.kiosk, "stamp"), take_ticket(center.kiosk, "stamp"))
    _ = anonymous().delete("/tickets/{first.text_at("id")}")
    _ = open(center.ann, "1", ["stamp"])
    expect called(center.ann, "1") == 2
  })
}

test "clerks who call at the same time get different customers" {
  with_center(center => {
    for _ in 0..3 { _ = take_ticket(center.kiosk, "stamp") }
    clerks = [center.ann, center.bo]
    for i, clerk in clerks { _ = open(clerk, "{i}", ["stamp"]) }

    // Each clerk presses the button twice.
    replies = simulate(only: [], () => tasks.map_index(4, i => call(clerks[i % 2], "{i % 2}")))
    answered = replies.filter(reply => reply.status() == 200)
    expect answered.map(reply => reply.int_at("ticket.number")).sorted() == [1, 2]
    expect replies.count(reply => reply.status() == 409) == 2
  })
}
