import tasks
import server/scenarios { Reply, TestClient, kill, main_host, start, wait }
import ./steps {
  Center, book_at, called, check_in, march, miss, office_hours, open, set_clock, status_of,
  take_ticket, with_center, with_hours,
}

with scenarios

// Sets the clock, and gives the server a few seconds to notice.
fn pass_to(at: Moment) {
  set_clock(at)
  wait(5s)
}

fn open_counters(clerk: TestClient) -> List<Text> {
  listed = clerk.get("/counters")
  List.filled_by(listed.int_at("counters.size"), i => listed.text_at("counters.{i}.counter"))
}

fn statuses(tickets: [Reply]) -> List<Text> { tickets.map(ticket => status_of(ticket)) }

// At 16:00 on Monday, number 1 misses a call at counter 1, number 2 is called to counter 2, and
// number 3 is left waiting.
fn leave_work_undone(center: Center) -> List<Reply> {
  _ = open(center.bo, "2", ["passport"])
  set_clock(march(1, "16:00"))
  tickets = List.filled_by(3, _ => take_ticket(center.kiosk, "passport"))
  _ = miss(center.ann, "1", called(center.ann, "1"))
  expect called(center.bo, "2") == 2
  tickets
}

test "midnight turns away those who wait and closes free counters, even if we were stopped" {
  is_stopped = each(false, true)
  with_hours(center => {
    tickets = leave_work_undone(center)
    pass_to(march(1, if is_stopped { "23:00" } else { "23:59" }))
    expect statuses(tickets) == ["missed_once", "called", "waiting"]
    expect open_counters(center.ann) == ["1", "2"]
    if is_stopped {
      kill()
      set_clock(march(2, "08:00"))
      start([])
      wait(5s)
    } else {
      pass_to(march(2, "00:00"))
    }

    expect statuses(tickets) == ["missed_once", "called", "turned_away"]
    expect open_counters(center.ann) == ["2"]

    pass_to(march(2, "09:00"))
    _ = open(center.ann, "1", ["passport"])
    expect called(center.ann, "1") == 1
    expect take_ticket(center.kiosk, "passport").int_at("number") == 4
  })
}

test "a ticket for an appointment in the new day lasts until that day's end" {
  with_hours(center => {
    _ = center.manager.put(
      "/hours",
      office_hours(`{"2027-03-02":{"open":"00:00","close":"06:00"}}`),
    )
    times = [march(1, "16:30"), march(2, each("00:00", "00:30"))]
    booked = times.map(at => book_at(center.ann, "passport", at))
    set_clock(march(1, "16:20"))
    first = check_in(center.kiosk, booked[0])
    set_clock(march(1, "23:45"))
    second = check_in(center.kiosk, booked[1])
    expect first.int_at("number") == 1 and second.int_at("number") == 2

    pass_to(march(2, "00:01"))
    expect statuses([first, second]) == ["turned_away", "waiting"]
    pass_to(march(3, "00:01"))
    expect status_of(second) == "turned_away"
  })
}

test "no day ends until the hours are set, and setting them ends none" {
  with_center(center => {
    _ = open(center.ann, "1", ["passport"])
    set_clock(march(1, "23:00"))
    ticket = take_ticket(center.kiosk, "passport")
    expect ticket.int_at("number") == 1
    for at in [march(2, "00:01"), march(2, "01:01")] {
      pass_to(at)
      expect status_of(ticket) == "waiting" and open_counters(center.ann) == ["1"]
    }

    // Tokyo has had another midnight by now, and London has its next one an hour after Berlin.
    pass_to(march(2, "17:00"))
    for zone in ["Europe/Berlin", "Asia/Tokyo", "Europe/London"] {
      expect center.manager.put("/hours", office_hours(zone: zone)).status() == 200
      wait(5s)
    }

    pass_to(march(3, "00:59"))
    expect status_of(ticket) == "waiting" and open_counters(center.ann) == ["1"]
    pass_to(march(3, "01:00"))
    expect status_of(ticket) == "turned_away" and open_counters(center.ann) == []
  })
}

test "a day that we're closed ends too, and a restart doesn't end one again" {
  with_hours(center => {
    tickets = leave_work_undone(center)
    pass_to(march(6, "10:00"))
    _ = open(center.ann, "1", ["passport"])
    _ = steps.finish(center.bo, "2", 2)
    kill()
    start([])
    pass_to(march(6, "23:59"))
    expect open_counters(center.ann) == ["1", "2"]

    pass_to(march(7, "00:00"))
    expect open_counters(center.ann) == [] and status_of(tickets[0]) == "missed_once"
  })
}

test "days go on ending after a fast clock is put right" {
  with_hours(center => {
    pass_to(march(20, "10:00"))
    pass_to(march(1, "10:00"))
    _ = open(center.ann, "1", ["passport"])
    ticket = take_ticket(center.kiosk, "passport")
    pass_to(march(1, "23:59"))
    expect status_of(ticket) == "waiting"
    pass_to(march(2, "00:00"))
    expect status_of(ticket) == "turned_away" and open_counters(center.ann) == []
  })
}

test "a counter that's opened as the day ends stays open, and new hours don't stop that end" {
  with_hours(center => {
    tickets = leave_work_undone(center)
    set_clock(march(2, "00:00"))
    _ = simulate(
      only: [],
      () => tasks.all(
        () => open(center.ann, "1", ["passport"]),
        () => center.manager.put("/hours", office_hours()),
      ),
    )

    wait(5s)
    expect statuses(tickets) == ["missed_once", "called", "turned_away"]
    expect open_counters(center.ann) == ["1", "2"]
  })
}

// This runs many times, with a crash, a power loss or a bad disk at each write in turn.
test "whatever fails at midnight, the day ends" {
  set_time_limit(120s)
  with_hours(center => {
    tickets = leave_work_undone(center)
    main_host().set_clock_speed(100)  // The store times its next try of a full disk by that clock.
    simulate(() => pass_to(march(2, "00:00")))
    wait(1m)
    expect statuses(tickets) == ["missed_once", "called", "turned_away"]
    expect open_counters(center.ann) == ["2"]
  })
}
