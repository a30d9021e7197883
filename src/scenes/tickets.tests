import tasks
import server/scenarios { Reply, TestClient, anonymous, wait }
import ./steps { called, miss, open, status_of, take_ticket, with_center }

with scenarios

test "tickets are numbered in order, whatever the errand" {
  with_center(center => {
    expect take_ticket(center.kiosk, "passport").int_at("number") == 1
    expect take_ticket(center.kiosk, "haircut").status() == 422
    expect take_ticket(anonymous(), "passport").status() == 401
    expect take_ticket(center.kiosk, "stamp").int_at("number") == 2
  })
}

test "a ticket is read and given up by its id, and not by its number" {
  with_center(center => {
    ticket = take_ticket(center.kiosk, "passport")
    expect anonymous().get("/tickets/1").status() == 404
    expect anonymous().delete("/tickets/1").status() == 404
    expect status_of(ticket) == "waiting"

    path = "/tickets/{ticket.text_at("id")}"
    expect anonymous().delete(path).status() == 204
    expect status_of(ticket) == "left"
    expect anonymous().delete(path).status() == 409
  })
}

test "a holder can give up their ticket at a kiosk that's signed in" {
  with_center(center => {
    ticket = take_ticket(center.kiosk, "passport")
    expect center.kiosk.delete("/tickets/{ticket.text_at("id")}").status() == 204
    expect status_of(ticket) == "left"
  })
}

test "clearing the queue turns away those who wait, but nobody who has been called" {
  with_center(center => {
    tickets = [0, 1, 2].map(_ => take_ticket(center.kiosk, "stamp"))
    _ = open(center.ann, "1", ["stamp"])
    _ = miss(center.ann, "1", called(center.ann, "1"))
    _ = called(center.ann, "1")

    expect center.ann.post("/queue/clear", "").status() == 403
    expect center.manager.post("/queue/clear", "").int_at("turned_away") == 1
    expect tickets.map(ticket => status_of(ticket)) == ["missed_once", "called", "turned_away"]
    expect take_ticket(center.kiosk, "stamp").int_at("number") == 4
  })
}

test "one address gets 600 give-ups a minute, and can still look up and take tickets" {
  with_center(center => {
    ticket = take_ticket(center.kiosk, "passport")
    stranger = anonymous()
    for _ in 0..600 { expect stranger.delete("/tickets/made-up").status() == 404 }

    path = "/tickets/{ticket.text_at("id")}"
    expect stranger.delete(path).status() == 429
    expect stranger.get(path).text_at("status") == "waiting"
    expect take_ticket(center.kiosk, "passport").status() == 201

    wait(61s)
    expect stranger.delete(path).status() == 204
  })
}

fn press(kiosk: TestClient, i: Int) -> Reply {
  take_ticket(kiosk.with_header("idempotency-key", "press-{i}"), "stamp")
}

// This runs many times, with a crash, a power loss or a bad disk at each write in turn.
test "whatever fails, a printed ticket is kept, and a retry doesn't issue another" {
  set_time_limit(120s)
  with_center(center => {
    replies = simulate(() => tasks.map_index(3, i => press(center.kiosk, i)))
    retries = tasks.map_index(3, i => press(center.kiosk, i))
    for i, reply in replies {
      if reply.end is :status(201) { expect reply.body == retries[i].body }
      expect status_of(retries[i]) == "waiting"
    }

    expect retries.map(reply => reply.int_at("number")).sorted() == [1, 2, 3]
  })
}
