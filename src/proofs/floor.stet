// Why two states with the same queue give the same Floor.
part of floor

proof fn same_numbers(a: State, b: State) {
  require is_same_queue(a, b)
  claim if numbers_in_line(a) returns x and numbers_in_line(b) returns y { x == y }

  if numbers_in_line(a) returns x and numbers_in_line(b) returns y {
    same_members_sorted(x, y, (m, n) => m < n)
  }
}

proof fn same_holders(a: State, b: State, errands: Map<Text, ErrandIndex>, now: Moment) {
  require is_same_queue(a, b), is_numbering(errands, a.errands)
  claim if ticket_holders(a, errands, now) returns x and ticket_holders(b, errands, now) returns y {
    x == y
  }

  same_numbers(a, b)
}

proof fn same_counters(a: State, b: State, now: Moment) {
  require is_same_queue(a, b)
  claim if a.working_counters(now) returns x and b.working_counters(now) returns y { x == y }

  if a.working_counters(now) returns x and b.working_counters(now) returns y {
    same_members_sorted(x, y, (m, n) => m < n)
  }
}

proof fn same_desks(a: State, b: State, errands: Map<Text, ErrandIndex>, now: Moment) {
  require is_same_queue(a, b)
  claim if working_desks(a, errands, now) returns x and working_desks(b, errands, now) returns y {
    x == y
  }

  same_counters(a, b, now)
}

pub proof fn same_floor(a: State, b: State, now: Moment, until: Moment) {
  require is_same_queue(a, b)
  claim if Floor.of(a, now, until) returns x and Floor.of(b, now, until) returns y { x == y }

  if errand_indexes(a.errands) returns errands {
    same_holders(a, b, errands, now)
    same_desks(a, b, errands, now)
  }
}
