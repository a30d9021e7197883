import server/scenarios
import ./steps { book, from_now, with_center }

with scenarios

test "an appointment is for an errand that exists, at a time to come" {
  with_center(center => {
    expect book(center.ann, "stamp", 1h).status() == 201
    expect book(center.kiosk, "stamp", 1h).status() == 403
    expect book(center.ann, "haircut", 1h).status() == 422
    expect book(center.ann, "stamp", -1s).text_at("error") == "in_the_past"
  })
}

test "the book is listed by time, in pages, without what was canceled" {
  with_center(center => {
    ids = [3h, 1h, 4h, 2h].map(delay => book(center.ann, "stamp", delay).text_at("id"))
    expect center.bo.delete("/appointments/{ids[3]}").status() == 204
    expect center.bo.delete("/appointments/{ids[3]}").status() == 404

    first = center.bo.get("/appointments?limit=2")
    expect first.text_at("appointments.0.id") == ids[1]
    expect first.text_at("appointments.1.id") == ids[0]
    second = center.bo.get("/appointments?limit=2&cursor={first.text_at("next")}")
    expect second.text_at("appointments.0.id") == ids[2] and second.json_at("next") == "null"

    some_hours = center.bo.get("/appointments?from={from_now(90m)}&to={from_now(210m)}")
    expect some_hours.int_at("appointments.size") == 1 and some_hours.contains(ids[0])
  })
}

test "an appointment in the year 9999 is kept, and one past that is refused" {
  with_center(center => {
    body = `{"errand":"stamp","name":"Lee","at":"9999-12-31T23:59:59Z"}`
    expect center.ann.post("/appointments", body).status() == 201
    expect center.ann.post("/appointments", body.replace("Z", "-12:00")).status() == 400
    expect center.ann.get("/appointments").int_at("appointments.size") == 1
  })
}
