import tasks
import server/scenarios { move_clock, start }
import ./steps {
  Center, after_a_miss, book_at, call, called, check_in, finish, look_up, miss, recall, refusal,
  set_clock, status_of, take_ticket, tuesday, with_counter_at,
}

with scenarios

fn expect_too_soon(center: Center, seconds: Int) {
  before = center.manager.get("/counters").body
  reply = miss(center.ann, "1", 1)
  expect refusal(reply) == "409 too_soon"
    and reply.text_at("message").ends_with("Seconds left: {seconds}.")
  expect center.manager.get("/counters").body == before
}

test "an appointment isn't a no-show until two minutes after its first miss" {
  with_counter_at(tuesday("09:55"), center => {
    _ = check_in(center.kiosk, book_at(center.ann, "passport", tuesday("10:00")))
    set_clock(tuesday("10:00"))
    _ = take_ticket(center.kiosk, "passport")
    expect called(center.ann, "1") == 1
    set_clock(tuesday("10:00:10"))
    expect miss(center.ann, "1", 1).text_at("status") == "missed_once"
    again = call(center.ann, "1")
    expect again.int_at("ticket.number") == 1 and again.text_at("ticket.status") == "called_again"

    set_clock(tuesday("10:00:20"))
    expect_too_soon(center, 110)
    start([])
    set_clock(tuesday("10:02:09"))
    expect_too_soon(center, 1)
    set_clock(tuesday("10:02:10") - 1ms)
    expect_too_soon(center, 1)

    set_clock(tuesday("10:02:10"))
    expect miss(center.ann, "1", 1).text_at("status") == "no_show"
    expect called(center.ann, "1") == 2
  })
}

test "a recall doesn't use up a walk-in's two minutes, and they can still be served" {
  after_a_miss(1, (center, tickets) => {
    set_clock(tuesday("10:01"))
    expect recall(center.ann, "1", 1).status() == 200
    set_clock(tuesday("10:01:30"))
    expect_too_soon(center, 60)
    expect refusal(miss(center.ann, "1", 99)) == "409 not_at_counter"
    expect refusal(miss(center.bo, "1", 1)) == "403 not_your_counter"
    expect refusal(miss(center.manager, "1", 1)) == "409 too_soon"
    expect status_of(tickets[0]) == "called_again" and look_up(tickets[0]).text_at("counter") == "1"

    set_clock(tuesday("10:02"))
    expect finish(center.ann, "1", 1).text_at("status") == "served"
  })
}

test "misses that come too soon don't undo a finish that's reported at the same time" {
  after_a_miss(1, (center, tickets) => {
    expect recall(center.ann, "1", 1).status() == 200
    replies = simulate(only: [], () => tasks.map_index(3, i => match i {
      0 => miss(center.ann, "1", 1)
      1 => finish(center.ann, "1", 1)
      else => miss(center.manager, "1", 1)
    }))

    expect replies.map(reply => reply.status()) == [409, 200, 409]
    expect status_of(tickets[0]) == "served"
  })
}

test "a clock that's set back during a second call doesn't keep the clerk for over four minutes" {
  (back, waits) = each((90s, 210s), (2m, 4m), (2m + 1s, 0s), (240h, 0s))
  after_a_miss(1, (center, _) => {
    expect recall(center.ann, "1", 1).status() == 200
    move_clock(-back)
    if waits > 0s { expect_too_soon(center, waits.seconds()) }
    move_clock(waits)
    expect miss(center.ann, "1", 1).text_at("status") == "no_show"
  })
}

test "one that's set back before the second call leaves two minutes from that call" {
  back = each(90s, 3m, 240h)
  after_a_miss(1, (center, _) => {
    move_clock(-back)
    expect recall(center.ann, "1", 1).status() == 200
    expect_too_soon(center, 120)
    move_clock(2m)
    expect miss(center.ann, "1", 1).text_at("status") == "no_show"
  })
}
