import server/scenarios { anonymous, move_clock }
import ./steps { book, called, miss, open, serve, status_of, take_ticket, with_center }

with scenarios

test "closing the line turns away those who wait, but nobody who has been called" {
  with_center(center => {
    tickets = [0, 1, 2].map(_ => take_ticket(center.kiosk, "stamp"))
    _ = open(center.ann, "1", ["stamp"])
    _ = miss(center.ann, "1", called(center.ann, "1"))
    _ = called(center.ann, "1")

    expect center.ann.post("/queue/clear", "").status() == 403
    expect center.manager.post("/queue/clear", "").int_at("turned_away") == 1
    expect tickets.map(ticket => status_of(ticket)) == ["missed_once", "called", "turned_away"]
    expect take_ticket(center.kiosk, "stamp").int_at("number") == 4
  })
}

test "an errand is withdrawn only once no counter, ticket or booking needs it" {
  with_center(center => {
    _ = open(center.ann, "1", ["stamp"])
    expect center.manager.delete("/errands/stamp").status() == 409

    _ = take_ticket(center.kiosk, "stamp")
    _ = open(center.ann, "1", ["passport"])
    expect center.manager.delete("/errands/stamp").status() == 409

    _ = open(center.ann, "1", ["stamp"])
    number = called(center.ann, "1")
    _ = open(center.ann, "1", ["passport"])
    expect center.manager.delete("/errands/stamp").status() == 409
    _ = steps.finish(center.ann, "1", number)

    _ = book(center.ann, "stamp", 1h)
    move_clock(74m)
    expect center.manager.delete("/errands/stamp").status() == 409
    move_clock(2m)
    expect center.ann.delete("/errands/stamp").status() == 403
    expect center.manager.delete("/errands/stamp").status() == 204
    expect center.manager.delete("/errands/stamp").status() == 404
    expect take_ticket(center.kiosk, "stamp").status() == 422
    expect center.manager.get("/reports/waits").text_at("errands.0.errand") == "stamp"

    // The lapsed booking mustn't break the queue if the clock is then set back.
    move_clock(-1h)
    _ = take_ticket(center.kiosk, "passport")
    expect anonymous().get("/board").int_at("waiting.size") == 1
    expect serve(center.ann, "1") == 2
  })
}

test "a removed clerk's counter closes, unless a manager has to finish its customer" {
  with_center(center => {
    _ = take_ticket(center.kiosk, "stamp")
    clerk = open(center.ann, "1", ["stamp"]).text_at("clerk")
    _ = open(center.ann, "2", ["stamp"])
    _ = open(center.bo, "3", ["stamp"])
    number = called(center.ann, "2")
    expect center.manager.delete("/accounts/{clerk}").status() == 204

    counters = center.bo.get("/counters")
    expect counters.int_at("counters.size") == 2 and counters.text_at("counters.0.counter") == "2"
    expect steps.finish(center.manager, "2", number).status() == 200
  })
}
