import server/scenarios { move_clock }
import ./steps { book, called, check_in, from_now, miss, open, serve, take_ticket, with_center }

with scenarios

test "a manager sees the estimate that was printed beside the wait until the first call" {
  with_center(center => {
    _ = open(center.ann, "1", ["passport"])
    printed =
      [0, 1, 2].map(_ => take_ticket(center.kiosk, "passport").int_at("estimated_wait_seconds"))
    expect printed == [0, 600, 1200]
    _ = take_ticket(center.kiosk, "stamp")

    _ = serve(center.ann, "1", 16m)
    _ = miss(center.ann, "1", called(center.ann, "1"))
    _ = serve(center.ann, "1", 5m)
    expect serve(center.ann, "1") == 2

    rows = center.manager.get("/reports/tickets")
    expect [0, 1, 2].map(i => rows.int_at("tickets.{i}.estimated_seconds")) == printed
    expect [0, 1, 2].map(i => rows.int_at("tickets.{i}.actual_seconds")) == [0, 960, 960]
    expect rows.json_at("tickets.3.actual_seconds") == "null"

    // One waited 6 minutes longer than they were told, and one 4 minutes less.
    waits = center.manager.get("/reports/waits")
    expect waits.int_at("all.tickets") == 4 and waits.int_at("all.compared") == 3
    expect waits.int_at("all.mean_estimated_seconds") == 600
    expect waits.int_at("all.mean_actual_seconds") == 640
    expect waits.int_at("all.mean_error_seconds") == 40
    expect waits.int_at("all.mean_absolute_error_seconds") == 200
    expect waits.int_at("all.within_5_minutes") == 2
    expect waits.text_at("errands.1.errand") == "stamp" and waits.int_at("errands.1.tickets") == 1
    expect waits.json_at("errands.1.mean_error_seconds") == "null"
    expect center.ann.get("/reports/waits").status() == 403
  })
}

test "a report covers the tickets issued in its period, and keeps appointments apart" {
  with_center(center => {
    _ = take_ticket(center.kiosk, "stamp")
    noon = from_now(3h)
    move_clock(4h)
    _ = check_in(center.kiosk, book(center.ann, "stamp", 5m))

    morning = center.manager.get("/reports/waits?to={noon}")
    expect morning.int_at("walk_ins.tickets") == 1 and morning.int_at("appointments.tickets") == 0
    later = center.manager.get("/reports/waits?from={noon}")
    expect later.int_at("walk_ins.tickets") == 0 and later.int_at("appointments.tickets") == 1
    expect center.manager.get("/reports/tickets?from={noon}").int_at("tickets.0.number") == 2
    expect center.manager.get("/reports/waits?from=noon").status() == 400
  })
}

test "a clock that's set back doesn't make a wait negative" {
  with_center(center => {
    _ = open(center.ann, "1", ["stamp"])
    _ = take_ticket(center.kiosk, "stamp")
    move_clock(-1h)
    _ = serve(center.ann, "1")
    expect center.manager.get("/reports/tickets").int_at("tickets.0.actual_seconds") == 0
  })
}

test "the tickets are listed in pages of 1 to 500" {
  with_center(center => {
    for _ in 0..3 { _ = take_ticket(center.kiosk, "passport") }
    first = center.manager.get("/reports/tickets?limit=2")
    expect first.int_at("tickets.size") == 2
    expect [0, 1].map(i => first.int_at("tickets.{i}.number")) == [1, 2]

    second = center.manager.get("/reports/tickets?limit=2&cursor={first.text_at("next")}")
    expect second.int_at("tickets.size") == 1 and second.int_at("tickets.0.number") == 3
    expect second.json_at("next") == "null"

    for (limit, status) in [(500, 200), (0, 400), (501, 400)] {
      expect center.manager.get("/reports/tickets?limit={limit}").status() == status
    }
  })
}
