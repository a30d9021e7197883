import time
import server/scenarios { anonymous, start }
import ./steps {
  Center, after_a_call, book_at, call, called, finish, look_up, march, miss, offer, open, recall,
  refusal, serve, set_clock, status_of, take_ticket, take_ticket_anyway, tuesday, wait_on,
  with_counter_at, with_hours,
}

with scenarios

// Whether counter 1 is stalled, as JSON.
fn stalled(center: Center) -> Text { center.bo.get("/counters").json_at("counters.0.stalled") }

test "a counter that was left overnight isn't counted on until it's finished" {
  with_hours(center => {
    set_clock(march(1, "16:50"))
    _ = take_ticket(center.kiosk, "passport")
    expect called(center.ann, "1") == 1

    set_clock(tuesday("09:00"))
    expect anonymous().get("/board").json_at("called") == `[{"number":1,"counter":"1"}]`
    expect refusal(take_ticket(center.kiosk, "passport")) == "409 no_counter"
    expect stalled(center) == "true"
    ticket = take_ticket_anyway(center.kiosk, "passport")
    expect ticket.int_at("number") == 2 and wait_on(ticket) is none

    expect book_at(center.bo, "passport", tuesday("09:02")).status() == 201
    _ = open(center.bo, "2", ["passport"])
    held = call(center.bo, "2")
    expect held.json_at("ticket") == "null"
    expect time.parse(held.text_at("held_until")) == tuesday("09:02")
    expect wait_on(look_up(ticket)) == 720

    expect finish(center.manager, "1", 1).status() == 200
    expect stalled(center) == "false"
    expect called(center.bo, "2") == 2
    expect anonymous().get("/errands").int_at("errands.0.expected_seconds") == 600
  })
}

test "a counter is stalled from just over an hour past the expected time, until a miss" {
  after_a_call(2, (center, tickets) => {
    set_clock(tuesday("11:10"))
    expect wait_on(look_up(tickets[1])) == 60
    expect stalled(center) == "false"

    set_clock(tuesday("11:10") + each(1ms, 1s))
    expect stalled(center) == "true"
    expect look_up(tickets[1]).int_at("place") == 1 and wait_on(look_up(tickets[1])) is none
    third = take_ticket(center.kiosk, "passport")
    expect third.int_at("number") == 3 and wait_on(third) is none

    set_clock(tuesday("11:11"))
    expect miss(center.ann, "1", 1).text_at("status") == "missed_once"
    expect wait_on(look_up(tickets[1])) == 0

    // The second call is a new service.
    set_clock(tuesday("11:13"))
    expect called(center.ann, "1") == 1 and stalled(center) == "false"
  })
}

test "a stalled counter stays so when its errand is expected to take longer" {
  is_learned = each(false, true)
  after_a_call(2, (center, _) => {
    third = take_ticket(center.kiosk, "passport")
    _ = open(center.bo, "2", ["passport"])
    set_clock(tuesday("10:45"))
    expect serve(center.bo, "2", if is_learned { 30m } else { 10m }) == 2
    expect center.bo.delete("/counters/2").status() == 204
    set_clock(tuesday("11:15"))
    if not is_learned { expect offer(center.manager, "passport", 20).status() == 200 }
    expect anonymous().get("/errands").int_at("errands.0.expected_seconds") == 1200

    start([])
    expect wait_on(look_up(third)) is none and stalled(center) == "true"
    _ = miss(center.ann, "1", 1)
    expect recall(center.ann, "1", 1).status() == 200
    expect wait_on(look_up(third)) == 1200 and stalled(center) == "false"
  })
}

test "a recall doesn't leave an appointment to a stalled counter" {
  after_a_call(2, (center, tickets) => {
    _ = open(center.bo, "2", ["passport"])
    set_clock(tuesday("12:00"))
    _ = miss(center.bo, "2", called(center.bo, "2"))
    _ = book_at(center.bo, "passport", tuesday("12:02"))
    expect refusal(recall(center.bo, "2", 2)) == "409 counter_needed"
    expect status_of(tickets[1]) == "missed_once"
  })
}

test "a stalled counter is worked as before, and keeps its errands from being withdrawn" {
  after_a_call(2, (center, _) => {
    set_clock(tuesday("12:00"))
    expect open(center.ann, "1", ["passport", "stamp"]).status() == 200
    expect refusal(call(center.ann, "1")) == "409 counter_busy"
    expect refusal(recall(center.ann, "1", 2)) == "409 counter_busy"
    expect refusal(center.ann.delete("/counters/1")) == "409 counter_busy"
    expect refusal(center.manager.delete("/errands/stamp")) == "409 errand_in_use"
    expect finish(center.ann, "1", 1).text_at("status") == "served"
    expect called(center.ann, "1") == 2
  })
}

test "a shorter expected time can stall a counter, and putting it back doesn't end that" {
  with_counter_at(tuesday("10:00"), center => {
    _ = open(center.ann, "1", ["passport", "stamp"])
    expect offer(center.manager, "passport", 60).status() == 200
    tickets = [1, 2].map(_ => take_ticket(center.kiosk, "passport"))
    expect called(center.ann, "1") == 1
    set_clock(tuesday("11:30"))
    expect stalled(center) == "false" and wait_on(look_up(tickets[1])) == 60

    for minutes in [10, 60] {
      expect offer(center.manager, "passport", minutes).status() == 200
      expect stalled(center) == "true" and wait_on(look_up(tickets[1])) is none
    }
  })
}

test "setting the clock back can end a stall" {
  after_a_call(2, (center, tickets) => {
    _ = open(center.ann, "1", ["passport", "stamp"])
    set_clock(tuesday("11:15"))
    expect stalled(center) == "true" and wait_on(look_up(tickets[1])) is none
    set_clock(tuesday("11:05"))
    expect stalled(center) == "false" and wait_on(look_up(tickets[1])) == 60
  })
}
