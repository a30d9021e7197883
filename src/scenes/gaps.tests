import time
import server/scenarios { move_clock }
import ./steps {
  book, book_at, call, called, check_in, open, serve, set_clock, take_ticket, tuesday, wait_on,
  with_center, with_counter_at,
}

with scenarios

test "a short errand is fitted in before an appointment, and a long one waits" {
  with_center(center => {
    booked = book(center.ann, "stamp", 5m)
    for errand in ["passport", "stamp"] { _ = take_ticket(center.kiosk, errand) }
    _ = open(center.ann, "1", ["stamp", "passport"])
    expect serve(center.ann, "1", 2m) == 2

    held = call(center.ann, "1")
    expect held.json_at("ticket") == "null" and held.text_at("held_until") == booked.text_at("at")

    // The counter was only being kept for them, so they needn't wait for their time.
    _ = check_in(center.kiosk, booked)
    expect serve(center.ann, "1") == 3
    expect serve(center.ann, "1") == 1
  })
}

test "a counter isn't kept for someone who is late, or has canceled" {
  with_center(center => {
    (_, canceled) = (book(center.ann, "stamp", 5m), book(center.ann, "stamp", 8m))
    _ = take_ticket(center.kiosk, "passport")
    _ = open(center.ann, "1", ["stamp", "passport"])
    move_clock(5m)
    expect call(center.ann, "1").text_at("held_until") == canceled.text_at("at")
    _ = center.ann.delete("/appointments/{canceled.text_at("id")}")
    expect called(center.ann, "1") == 1
  })
}

test "one appointment keeps only one of two counters" {
  with_center(center => {
    _ = book(center.ann, "passport", 5m)
    for _ in 0..2 { _ = take_ticket(center.kiosk, "passport") }
    _ = open(center.ann, "1", ["passport"])
    _ = open(center.bo, "2", ["passport"])
    expect called(center.ann, "1") == 1
    expect call(center.bo, "2").json_at("ticket") == "null"
  })
}

test "two appointments that overlap keep both counters, but not one that can't serve them" {
  with_center(center => {
    (_, second) = (book(center.ann, "stamp", 5m), book(center.ann, "stamp", 6m))
    _ = take_ticket(center.kiosk, "passport")
    _ = open(center.ann, "1", ["stamp", "passport"])
    _ = open(center.bo, "2", ["stamp"])
    expect call(center.ann, "1").text_at("held_until") == second.text_at("at")
    _ = open(center.ann, "1", ["passport"])
    expect called(center.ann, "1") == 1
  })
}

test "the gaps are measured by recent service times" {
  with_center(center => {
    _ = open(center.ann, "1", ["passport"])
    for _ in 0..4 { _ = take_ticket(center.kiosk, "passport") }
    for _ in 0..3 { _ = serve(center.ann, "1", 4m) }
    _ = book(center.ann, "passport", 5m)
    expect called(center.ann, "1") == 4
  })
}

test "a held counter that asks again gets someone who has come since, and fits" {
  with_counter_at(tuesday("09:00"), center => {
    _ = open(center.ann, "1", ["passport", "stamp"])
    _ = book_at(center.ann, "passport", tuesday("09:09"))
    long = take_ticket(center.kiosk, "passport")
    expect long.int_at("number") == 1 and wait_on(long) == 1140
    expect time.parse(call(center.ann, "1").text_at("held_until")) == tuesday("09:09")

    set_clock(tuesday("09:01"))
    short = take_ticket(center.kiosk, "stamp")
    expect short.int_at("number") == 2 and wait_on(short) == 0
    expect called(center.ann, "1") == 2
  })
}

test "a holder who is seconds late waits for the walk-in who got their counter" {
  with_counter_at(tuesday("09:55"), center => {
    _ = open(center.ann, "1", ["passport", "stamp"])
    booked = book_at(center.ann, "passport", tuesday("10:00"))
    walk_in = take_ticket(center.kiosk, "passport")
    expect walk_in.int_at("number") == 1 and wait_on(walk_in) == 900
    expect time.parse(call(center.ann, "1").text_at("held_until")) == tuesday("10:00")

    set_clock(tuesday("10:00"))
    expect called(center.ann, "1") == 1
    set_clock(tuesday("10:00:05"))
    late = check_in(center.kiosk, booked)
    expect late.int_at("number") == 2 and late.int_at("place") == 1
    expect wait_on(late) == 595
  })
}
