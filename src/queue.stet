// How tickets leave the line without a call.
import error
import ./state { State }
import ./ticket { Ticket }

// The holder of the ticket with this id gives up their place.
pub fn leave(edit state: State, id: Str) {
  // It takes a ticket's own id to give it up, and that's enough while it's in line.
  claim every number: Int {
    if (old state).tickets.row(number) is some(was) and was.id == id and was.is_in_line() {
      succeeds and state.tickets.row(number) == Ticket { ..was, status: :closed(:left) }
    } else {
      state.tickets.row(number) == (old state).tickets.row(number)
    }
  }

  (number, ticket) = error.found(state.tickets.find(it => it.id, id))
  if not ticket.is_in_line() {
    fail error.conflict("That ticket isn't waiting.", code: "not_waiting")
  }

  state.tickets.put(number, Ticket { ..ticket, status: :closed(:left) })
}

// Closes the tickets that are still waiting for a first call, as at the end of the day, and returns
// how many. Those who are owed a second call keep it.
pub fn clear(edit state: State) -> Int {
  // No other ticket changes.
  claim every number: Int {
    state.tickets.row(number) == (old state).tickets.row(number)
      or ((old state).tickets.row(number) is some(was)
        and was.status is :waiting
        and state.tickets.row(number) == Ticket { ..was, status: :closed(:turned_away) })
  }

  var turned_away = 0
  for (number, ticket) in state.tickets.all_by(it => it.in_line).to_list() {
    if ticket.status is not :waiting { continue }
    state.tickets.put(number, Ticket { ..ticket, status: :closed(:turned_away) })
    turned_away += 1
  }

  turned_away
}
