// How tickets leave the line without a call.
import error
import ./state { State }
import ./ticket { Ticket }

// The holder of the ticket with this id gives up their place.
pub fn leave(edit state: State, id: Str) {
  // It takes a ticket's own id to give it up, and that's enough while it's in line.
  claim every number: Int {
    if (old state).tickets.row(number) is some(was) and was.id == id and was.is_in_line() {
      succeeds and state.tickets.row(number) == Ticket { ..was, status: :closed(:left) }
    } else {
      state.tickets.row(number) == (old state).tickets.row(number)
    }
  }

  (number, ticket) = error.found(state.tickets.find(it => it.id, id))
  if not ticket.is_in_line() {
    fail error.conflict("That ticket isn't waiting.", code: "not_waiting")
  }

  state.tickets.put(number, Ticket { ..ticket, status: :closed(:left) })
}

// Closes those of the chosen tickets that are still waiting for a first call, and returns how many.
// Anyone who is owed a second call keeps it.
pub fn turn_away(edit state: State, is_chosen: fn(Ticket) -> Bool) -> Int {
  claim every number: Int {
    if (old state).tickets.row(number) is some(was) and was.status is :waiting and is_chosen(was) {
      state.tickets.row(number) == Ticket { ..was, status: :closed(:turned_away) }
    } else {
      state.tickets.row(number) == (old state).tickets.row(number)
    }
  }

  var turned_away = 0
  line = state.tickets.all_by(it => it.in_line).to_list()
  for done, (number, ticket) in line {
    invariant every other: Int {
      state.tickets.row(other) == (old state).tickets.row(other)
        or ((old state).tickets.row(other) is some(was)
          and was.status is :waiting
          and is_chosen(was)
          and state.tickets.row(other) == Ticket { ..was, status: :closed(:turned_away) })
    }

    invariant every i in 0..done {
      if line[i].1.status is :waiting and is_chosen(line[i].1) {
        state.tickets.row(line[i].0)?.status is some(:closed(_))
      }
    }

    if ticket.status is :waiting and is_chosen(ticket) {
      state.tickets.put(number, Ticket { ..ticket, status: :closed(:turned_away) })
      turned_away += 1
    }
  }

  turned_away
}
