import tasks
import server/scenarios { Reply, TestClient, anonymous, power_loss, start }
import ./steps {
  Center, after_a_miss, book_at, call, called, check_in, finish, look_up, miss, offer, office_hours,
  open, recall, refusal, set_clock, status_of, take_ticket, tuesday,
}

with scenarios

// It's 10:01, half a minute after number 1's miss, and a visa takes 10 minutes.
fn before_a_recall(walk_ins: Size, scene: fn(Center, [Reply])) {
  after_a_miss(walk_ins, (center, tickets) => {
    expect offer(center.manager, "visa", 10).status() == 200
    set_clock(tuesday("10:01"))
    scene(center, tickets)
  })
}

fn expect_recalled(clerk: TestClient, counter: Str, number: Int) {
  reply = recall(clerk, counter, number)
  expect reply.status() == 200 and reply.json_at("held_until") == "null"
  expect reply.int_at("ticket.number") == number
  expect reply.text_at("ticket.status") == "called_again"
  expect reply.text_at("ticket.counter") == counter
}

fn all_that_shows(center: Center) -> List<Text> {
  paths: List<Text> = ["/board", "/counters", "/errands", "/appointments", "/reports/tickets"]
  paths.map(path => copy center.manager.get(path).body)
}

// Has a manager try a recall, which has to be refused with this code and to change nothing.
fn expect_refused(center: Center, counter: Str, number: Int, code: Str) {
  before = all_that_shows(center)
  reply = recall(center.manager, counter, number)
  expect refusal(reply) == "409 {code}" and reply.text_at("message") != code
  expect all_that_shows(center) == before
}

test "a recall is a second call that doesn't wait out the two minutes" {
  before_a_recall(1, (center, _) => {
    expect call(center.ann, "1").json_at("ticket") == "null"
    expect_recalled(center.ann, "1", 1)
    expect anonymous().get("/board").json_at("called") == `[{"number":1,"counter":"1"}]`

    set_clock(tuesday("10:07"))
    expect finish(center.ann, "1", 1).text_at("status") == "served"
    errands = anonymous().get("/errands")
    expect errands.text_at("errands.0.errand") == "passport"
    expect errands.int_at("errands.0.expected_seconds") == 480
    expect center.manager.get("/reports/tickets").int_at("tickets.0.actual_seconds") == 0
  })
}

test "a recall goes ahead of other walk-ins, whose waits then allow for it" {
  before_a_recall(3, (center, tickets) => {
    expect_recalled(center.ann, "1", 1)
    seen = tickets[1..].map(ticket => look_up(ticket))
    expect seen.map(each => each.int_at("place")) == [1, 2]
    expect seen.map(each => each.int_at("estimated_wait_seconds")) == [600, 1200]
  })
}

test "someone who misses a recall gets no third call" {
  before_a_recall(1, (center, _) => {
    expect_recalled(center.ann, "1", 1)
    set_clock(tuesday("10:02:30"))
    expect miss(center.ann, "1", 1).text_at("status") == "no_show"
    expect_refused(center, "1", 1, "not_missed")
    set_clock(tuesday("10:20"))
    expect call(center.ann, "1").json_at("ticket") == "null"
  })
}

test "any free counter that handles the errand can recall" {
  before_a_recall(2, (center, tickets) => {
    _ = open(center.bo, "2", ["passport"])
    _ = open(center.bo, "3", ["visa"])
    expect called(center.ann, "1") == 2
    expect_refused(center, "1", 1, "counter_busy")
    expect_refused(center, "3", 1, "wrong_errand")
    expect status_of(tickets[0]) == "missed_once"
    expect_recalled(center.bo, "2", 1)
  })
}

test "only someone who is owed a second call can be recalled" {
  before_a_recall(2, (center, tickets) => {
    for number in [2, 99, 0, -1, Int.max_value()] {
      expect_refused(center, "1", number, "not_missed")
    }

    _ = anonymous().delete("/tickets/{tickets[0].text_at("id")}")
    expect_refused(center, "1", 1, "not_missed")
    expect called(center.ann, "1") == 2
  })
}

test "whoever may call at a counter may recall there, even after the two minutes" {
  before_a_recall(1, (center, _) => {
    expect recall(anonymous(), "1", 1).status() == 401
    expect recall(center.kiosk, "1", 1).status() == 403
    expect refusal(recall(center.bo, "1", 1)) == "403 not_your_counter"
    expect recall(center.manager, "9", 1).status() == 404
    empty = center.ann.post("/counters/1/recall", `{}`)
    expect empty.status() == 400 and empty.body == center.ann.post("/counters/1/miss", `{}`).body

    set_clock(tuesday("10:20"))
    expect_recalled(center.manager, "1", 1)
  })
}

test "a recall ignores the hours" {
  before_a_recall(1, (center, _) => {
    hours = office_hours(`{"2027-03-02":{"open":"09:00","close":"10:01"}}`)
    expect center.manager.put("/hours", hours).status() == 200
    set_clock(tuesday("10:01:30"))
    expect refusal(take_ticket(center.kiosk, "passport")) == "409 closed"
    expect_recalled(center.ann, "1", 1)
  })
}

test "an appointment's ticket can't be recalled" {
  before_a_recall(1, (center, _) => {
    _ = check_in(center.kiosk, book_at(center.ann, "passport", tuesday(each("10:01", "10:30"))))
    expect miss(center.ann, "1", called(center.ann, "1")).int_at("number") == 2
    expect_refused(center, "1", 2, "not_missed")
  })
}

test "a due appointment goes ahead of a recall, even if it has missed a call or has another counter" {
  has_missed = each(false, true)
  before_a_recall(1, (center, _) => {
    _ = open(center.ann, "1", ["passport", "visa"])
    _ = open(center.bo, "2", ["visa"])
    _ = check_in(center.kiosk, book_at(center.ann, "visa", tuesday("10:01")))
    if has_missed {
      expect miss(center.bo, "2", called(center.bo, "2")).status() == 200
    }

    expect_refused(center, "1", 1, "appointment_due")
    expect called(center.bo, "2") == 2
    expect_recalled(center.ann, "1", 1)
  })
}

test "a recall doesn't keep a counter from an appointment that needs it" {
  is_checked_in = each(false, true)
  before_a_recall(1, (center, _) => {
    booked = book_at(center.ann, "passport", tuesday("10:11") - 1ms)
    if is_checked_in { expect check_in(center.kiosk, booked).status() == 201 }
    expect_refused(center, "1", 1, "counter_needed")
    _ = open(center.bo, "2", ["passport"])
    expect_recalled(center.ann, "1", 1)
  })
}

test "an appointment doesn't stop a recall if it's just late enough, for another errand, or absent" {
  (errand, shown) = each(("passport", "10:11"), ("visa", "10:05"), ("passport", "10:01"))
  before_a_recall(1, (center, _) => {
    expect book_at(center.ann, errand, tuesday(shown)).status() == 201
    expect_recalled(center.ann, "1", 1)
  })
}

test "a recall gets the first refusal that fits, and the second call still comes" {
  before_a_recall(2, (center, tickets) => {
    expect called(center.ann, "1") == 2
    _ = open(center.bo, "2", ["visa"])
    _ = open(center.bo, "3", ["passport", "visa"])
    _ = check_in(center.kiosk, book_at(center.ann, "visa", tuesday("10:01")))
    _ = book_at(center.ann, "passport", tuesday("10:02"))

    expect_refused(center, "1", 99, "counter_busy")
    expect_refused(center, "2", 2, "not_missed")
    expect_refused(center, "2", 1, "wrong_errand")
    expect_refused(center, "3", 1, "appointment_due")
    expect called(center.bo, "2") == 3
    expect_refused(center, "3", 1, "counter_needed")

    set_clock(tuesday("10:02:30") - 1ms)
    expect call(center.bo, "3").json_at("ticket") == "null"
    set_clock(tuesday("10:02:30"))
    expect called(center.bo, "3") == 1 and status_of(tickets[0]) == "called_again"
  })
}

test "clerks who recall and call at the same time give just one second call" {
  before_a_recall(1, (center, tickets) => {
    for counter in ["2", "3"] { _ = open(center.bo, counter, ["passport"]) }
    set_clock(tuesday("10:03"))
    replies = simulate(only: [], () => tasks.map_index(4, i => match i {
      0 | 1 => recall(center.ann, "1", 1)
      2 => recall(center.bo, "2", 1)
      else => call(center.bo, "3")
    }))

    expect replies.all(reply => reply.status() is 200 | 409)
    given = replies.filter(reply => reply.status() == 200 and reply.json_at("ticket") != "null")
    expect given.size == 1
    expect look_up(tickets[0]).text_at("counter") == given[0].text_at("ticket.counter")
  })
}

test "a recall outlasts a power loss, and is safe to retry" {
  before_a_recall(1, (center, tickets) => {
    ann = center.ann.with_header("Idempotency-Key", "recall-1")
    expect_recalled(ann, "1", 1)
    power_loss()
    start([])
    expect status_of(tickets[0]) == "called_again"

    set_clock(tuesday("10:02:30"))
    expect miss(center.ann, "1", 1).text_at("status") == "no_show"
    expect_recalled(ann, "1", 1)  // This is the first reply again.
    expect status_of(tickets[0]) == "no_show"
  })
}
