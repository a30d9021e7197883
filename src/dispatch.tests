// Holds decisions on small, crowded floors against a search of every way to share out the
// appointments. Unlike the code and the model in days/model.tests, it prefers no counter.
import random
import ./floor { Desk, ServiceTime }

const now = Moment.from_seconds(1_800_000_000)

// Errands 0, 1 and 2 take 2, 5 and 13 minutes.
fn floor_of(take line: List<Customer>, take desks: List<Desk>) -> Floor {
  var takes: [ServiceTime; 100] = [0s; 100]
  for errand, minutes in [2, 5, 13] { takes[errand] = 1m * minutes }
  line.sort_by(each => (each.appointment is none, each.appointment else now, each.number))
  Floor { line, desks, takes }
}

fn desk_for(errands: [Int], busy_for: Duration = 0s) -> Desk {
  var handles = [false; 100]
  for errand in errands { handles[errand] = true }
  Desk { name: "", handles, free_at: now + busy_for }
}

// The first counter is free and handles everything. The others may be busy, or handle less.
fn crowded_floor(seed: u32) -> Floor {
  var rng = random.new(seed), line = List<Customer>(), desks = [desk_for([0, 1, 2])].list()
  for _ in 0..rng.below(4) {
    errands = [0, 1, 2].filter(_ => rng.below(3) > 0)
    desks.push(desk_for(errands, 1m * max(rng.below(16) - 10, 0)))
  }

  for number in 1..=2 + rng.below(6) {
    (errand, at) = (rng.below(3), now + 1m * (1 + rng.below(12)))
    line.push(match rng.below(5) {
      0 => Customer { number, errand, appointment: none, not_before: none }
      1 => Customer { number, errand, appointment: at, not_before: none }
      else => Customer { number, errand, appointment: at, not_before: at }
    })
  }

  floor_of(line, desks)
}

// The same, but every counter handles everything.
fn alike_floor(seed: u32) -> Floor {
  var floor = crowded_floor(seed)
  for edit desk in floor.desks { desk.handles = desk_for([0, 1, 2]).handles }
  floor
}

// Whether these counters can begin each of these appointments on time, in any arrangement.
fn can_serve(floor: Floor, desks: [Desk], booked: [Customer]) -> Bool {
  first = booked.first() else return true
  at = first.appointment else panic("only appointments are shared out")
  for i, desk in desks {
    if not desk.handles[first.errand] or desk.free_at > at { continue }
    var after = copy desks
    after[i].free_at = at + floor.takes[first.errand]
    if can_serve(floor, after, booked[1..]) { return true }
  }

  false
}

// Whether the first counter could serve this customer now, and make nobody else late.
fn harms_nobody(floor: Floor, customer: Customer) -> Bool {
  done_at = now + floor.takes[customer.errand]
  others =
    floor.line.filter(each => each != customer and each.appointment is some(at) and at < done_at)
  can_serve(floor, floor.desks[1..], others)
}

test "a counter for every errand only calls a walk-in if all appointments can be on time" (
  seeds: [u32; 32],
) {
  for seed in seeds {
    floor = crowded_floor(seed)
    if decide(floor, 0, now) is :call(called) and floor.line[called].appointment is none {
      expect harms_nobody(floor, floor.line[called])
    }
  }
}

// Where counters differ, NOTES.md lets one be held though a cleverer arrangement would spare it.
test "if the counters are alike, one is only held when no arrangement spares it" (
  seeds: [u32; 32],
) {
  for seed in seeds {
    floor = alike_floor(seed)
    if decide(floor, 0, now) is not :hold(_) { continue }

    here = floor.line.filter(each => each.not_before is none)
    for customer in here {
      if customer.appointment is none or customer == here[0] {
        expect not harms_nobody(floor, customer)
      }
    }
  }
}

test "if the counters are alike, an early call makes nobody late who could have been on time" (
  seeds: [u32; 32],
) {
  for seed in seeds {
    floor = alike_floor(seed)
    :call(called) = decide(floor, 0, now) else continue
    booked = floor.line.filter(each => each.appointment is not none)
    if booked.has(floor.line[called]) and can_serve(floor, floor.desks, booked) {
      expect harms_nobody(floor, floor.line[called])
    }
  }
}

test "a walk-in has an obstacle if they'd make someone late, and at alike counters only then" (
  seeds: [u32; 32],
) {
  for seed in seeds {
    (crowded, alike) = (crowded_floor(seed), alike_floor(seed))
    for errand in 0..3 {
      customer = walk_in(0, errand)
      expect obstacle(crowded, 0, now, errand) is not none or harms_nobody(crowded, customer)
      expect (obstacle(alike, 0, now, errand) is none) == harms_nobody(alike, customer)
    }
  }
}

fn holder(number: Int, errand: Int, ahead: Duration) -> Customer {
  Customer { number, errand, appointment: now + ahead, not_before: none }
}

fn booking(number: Int, errand: Int, ahead: Duration) -> Customer {
  Customer { ..holder(number, errand, ahead), not_before: now + ahead }
}

fn walk_in(number: Int, errand: Int) -> Customer {
  Customer { number, errand, appointment: none, not_before: none }
}

test "a due appointment is an obstacle at every counter that handles it, and at no other" {
  ahead = each(-1m, 0s, 1ms)
  floor = floor_of([holder(1, 0, ahead)], [desk_for([0, 1]), desk_for([0, 1]), desk_for([1])])
  for desk in 0..2 {
    expect obstacle(floor, desk, now, 1) == if ahead <= 0s { some(Obstacle.due) } else { none }
  }

  expect obstacle(floor, 2, now, 1) is none
}

test "an early holder doesn't get the only counter for a booking at the same time or later" {
  ahead = each(5m, 8m, 13m - 1ms, 13m)
  floor = floor_of([holder(1, 2, 5m), booking(2, 0, ahead)], [desk_for([0, 2]), desk_for([2])])
  expect decide(floor, 0, now) == if ahead < 13m { :hold(now + ahead) } else { :call(0) }
  expect decide(floor, 1, now) == :call(0)
}

test "an early holder gets the counter that's kept for them, though a later booking has no other" {
  floor = floor_of([holder(1, 2, 5m), booking(2, 0, each(5m, 8m))], [desk_for([0, 2])])
  expect decide(floor, 0, now) == :call(0)
}

// The rest are the limits that NOTES.md states for counters that differ.

test "a walk-in's call can make an appointment late that its counter doesn't handle" {
  booked = [booking(2, 2, 5m), booking(3, 1, 6m)].list()
  floor = floor_of(booked + [walk_in(1, 2)], [desk_for([2]), desk_for([1, 2])])
  expect decide(floor, 0, now) == :call(2)
  expect can_serve(floor, floor.desks, booked) and not harms_nobody(floor, floor.line[2])
}

test "an early holder's call can make a later booking late that could have been on time" {
  booked = [booking(2, 1, 4m), holder(1, 2, 5m), booking(3, 0, 9m)].list()
  floor = floor_of(booked, [desk_for([0, 1, 2]), desk_for([1, 2])])
  expect decide(floor, 0, now) == :call(1)
  expect can_serve(floor, floor.desks, booked) and not harms_nobody(floor, floor.line[1])
}

test "a counter can be held though another arrangement would spare it" {
  floor = floor_of(
    [booking(2, 1, 5m), booking(3, 0, 6m), walk_in(1, 2)],
    [desk_for([0, 1, 2]), desk_for([0, 1]), desk_for([1, 2])],
  )

  expect decide(floor, 0, now) == :hold(now + 6m) and harms_nobody(floor, floor.line[2])
}
