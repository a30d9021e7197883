import server/scenarios { anonymous, move_clock }
import ./steps {
  book, called, finish, log_in, march, miss, offer, open, serve, set_clock, take_ticket, tuesday,
  with_center, with_counter_at, with_hours, with_server,
}

with scenarios

test "an errand needs a manager, a plain name and a sensible length" {
  with_server(() => {
    admin = log_in("admin")
    expect offer(admin, "passport", 10).int_at("minutes") == 10
    expect offer(anonymous(), "passport", 10).status() == 401
    expect offer(admin, "passport", 0).status() == 400
    expect offer(admin, "passport", 241).status() == 400
    expect offer(admin, "Passport", 10).status() == 404
  })
}

test "there are at most 100 errands" {
  with_server(() => {
    admin = log_in("admin")
    for i in 0..100 { expect offer(admin, "e{i}", 5).status() == 200 }
    expect offer(admin, "more", 5).status() == 409
    expect offer(admin, "e0", 6).status() == 200
  })
}

fn expected_for_passport() -> Int {
  anonymous().get("/errands").int_at("errands.0.expected_seconds")
}

test "an errand's time is learned from services, and not from missed calls" {
  with_center(center => {
    _ = take_ticket(center.kiosk, "passport")
    _ = open(center.ann, "1", ["passport"])
    number = called(center.ann, "1")
    move_clock(1m)
    _ = miss(center.ann, "1", number)
    expect expected_for_passport() == 600

    move_clock(2m)
    _ = serve(center.ann, "1", 4m)
    expect expected_for_passport() == 420
    expect offer(center.manager, "passport", 10).int_at("expected_seconds") == 420
    expect offer(center.manager, "passport", 15).int_at("expected_seconds") == 900
  })
}

test "one late finish doesn't make the kiosk refuse people" {
  with_hours(center => {
    set_clock(march(1, "09:00"))
    _ = take_ticket(center.kiosk, "passport")
    expect serve(center.ann, "1", 3h) == 1
    expect expected_for_passport() == 1200

    tickets = List.filled_by(5, _ => take_ticket(center.kiosk, "passport"))
    expect tickets.map(each => each.int_at("estimated_wait_seconds")) == [0, 1200, 2400, 3600, 4800]
  })
}

test "an errand that really takes much longer than its guess is still learned" {
  with_counter_at(tuesday("10:00"), center => {
    _ = open(center.ann, "1", ["passport", "stamp"])
    for seconds in [240, 360, 480] {
      _ = take_ticket(center.kiosk, "stamp")
      _ = serve(center.ann, "1", 10m)
      expect anonymous().get("/errands").int_at("errands.1.expected_seconds") == seconds
    }
  })
}

test "an errand is withdrawn only once no counter, ticket or booking needs it" {
  with_center(center => {
    _ = open(center.ann, "1", ["stamp"])
    expect center.manager.delete("/errands/stamp").status() == 409

    _ = take_ticket(center.kiosk, "stamp")
    _ = open(center.ann, "1", ["passport"])
    expect center.manager.delete("/errands/stamp").status() == 409

    _ = open(center.ann, "1", ["stamp"])
    number = called(center.ann, "1")
    _ = open(center.ann, "1", ["passport"])
    expect center.manager.delete("/errands/stamp").status() == 409
    _ = finish(center.ann, "1", number)

    _ = book(center.ann, "stamp", 1h)
    move_clock(74m)
    expect center.manager.delete("/errands/stamp").status() == 409
    move_clock(2m)
    expect center.ann.delete("/errands/stamp").status() == 403
    expect center.manager.delete("/errands/stamp").status() == 204
    expect center.manager.delete("/errands/stamp").status() == 404
    expect take_ticket(center.kiosk, "stamp").status() == 422
    expect center.manager.get("/reports/waits").text_at("errands.0.errand") == "stamp"

    // The lapsed booking mustn't break the queue if the clock is then set back.
    move_clock(-1h)
    _ = take_ticket(center.kiosk, "passport")
    expect anonymous().get("/board").int_at("waiting.size") == 1
    expect serve(center.ann, "1") == 2
  })
}
