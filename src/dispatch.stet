// Whom a free counter calls next.
import ./floor { Customer, Desk }

// A counter takes a due appointment if there is one, and then a walk-in, and then someone who is
// early for their appointment. The lowest turn goes first.
type Turn = (Int, Moment, Int)

// Returns none if this desk can't call the customer now.
fn turn(customer: Customer, desk: Desk, now: Moment) -> Turn? {
  if not desk.handles[customer.errand] { return none }
  if customer.not_before is some(from) and now < from { return none }
  match customer.appointment {
    some(at) if at <= now => (0, at, customer.number)
    none => (1, now, customer.number)
    some(at) => (2, at, customer.number)
  }
}

// Returns the position in `line` of the customer to call, or none if there's nobody for this desk.
pub fn choose(line: [Customer], desk: Desk, now: Moment) -> Size? {
  var best: (Turn, Size)? = none
  for position, customer in line {
    theirs = turn(customer, desk, now) else continue
    if best is some((leading, _)) and leading <= theirs { continue }
    best = (theirs, position)
  }

  best?.1
}
