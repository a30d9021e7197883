import server/scenarios
import ./steps { called, finish, open, take_ticket, with_center }

with scenarios

test "a counter is its clerk's until it closes, though a manager can step in" {
  with_center(center => {
    expect open(center.kiosk, "1", ["stamp"]).status() == 403
    expect open(center.ann, "1", ["stamp"]).status() == 200
    expect open(center.bo, "1", ["passport"]).status() == 403
    expect center.bo.delete("/counters/1").status() == 403

    expect open(center.manager, "1", ["passport"]).status() == 200
    expect center.bo.get("/counters").json_at("counters.0.errands") == `["passport"]`
    expect center.ann.delete("/counters/1").status() == 204
    expect open(center.bo, "1", ["passport"]).status() == 200
    expect center.manager.delete("/counters/1").status() == 204
    expect center.manager.delete("/counters/1").status() == 404
  })
}

test "a counter handles errands that exist, each once" {
  with_center(center => {
    expect open(center.ann, "1", []).status() == 400
    expect open(center.ann, "1", ["stamp", "haircut"]).status() == 422
    expect open(center.ann, "1", ["stamp", "stamp"]).json_at("errands") == `["stamp"]`
  })
}

test "at most 50 counters are open" {
  with_center(center => {
    for i in 0..50 { expect open(center.ann, "{i}", ["stamp"]).status() == 200 }
    expect open(center.ann, "more", ["stamp"]).status() == 409
  })
}

test "a removed clerk's counter closes, unless a manager has to finish its customer" {
  with_center(center => {
    _ = take_ticket(center.kiosk, "stamp")
    clerk = open(center.ann, "1", ["stamp"]).text_at("clerk")
    _ = open(center.ann, "2", ["stamp"])
    _ = open(center.bo, "3", ["stamp"])
    number = called(center.ann, "2")
    expect center.manager.delete("/accounts/{clerk}").status() == 204

    counters = center.bo.get("/counters")
    expect counters.int_at("counters.size") == 2 and counters.text_at("counters.0.counter") == "2"
    expect finish(center.manager, "2", number).status() == 200
  })
}
