import server/scenarios
import ./steps { open, with_center }

with scenarios

test "a counter is its clerk's until it closes, though a manager can step in" {
  with_center(center => {
    expect open(center.kiosk, "1", ["stamp"]).status() == 403
    expect open(center.ann, "1", ["stamp"]).status() == 200
    expect open(center.bo, "1", ["passport"]).status() == 403
    expect center.bo.delete("/counters/1").status() == 403

    expect open(center.manager, "1", ["passport"]).status() == 200
    expect center.bo.get("/counters").json_at("counters.0.errands") == `["passport"]`
    expect center.ann.delete("/counters/1").status() == 204
    expect open(center.bo, "1", ["passport"]).status() == 200
    expect center.manager.delete("/counters/1").status() == 204
    expect center.manager.delete("/counters/1").status() == 404
  })
}

test "a counter handles errands that exist, each once" {
  with_center(center => {
    expect open(center.ann, "1", []).status() == 400
    expect open(center.ann, "1", ["stamp", "haircut"]).status() == 422
    expect open(center.ann, "1", ["stamp", "stamp"]).json_at("errands") == `["stamp"]`
  })
}

test "at most 50 counters are open" {
  with_center(center => {
    for i in 0..50 { expect open(center.ann, "{i}", ["stamp"]).status() == 200 }
    expect open(center.ann, "more", ["stamp"]).status() == 409
  })
}
