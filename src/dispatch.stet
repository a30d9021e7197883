// Whom a free counter calls next.
import ./floor { Customer, Desk }

// Returns the position in `line` of the customer to call, or none if there's nobody for this desk.
pub fn choose(line: [Customer], desk: Desk, now: Moment) -> Size? {
  var best: Size? = none
  for at, customer in line {
    if not desk.handles[customer.errand] { continue }
    if customer.kind is :returning(from) and now < from { continue }
    if best is some(leader) and line[leader].number <= customer.number { continue }
    best = at
  }

  best
}
