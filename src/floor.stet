// The center at one moment, as plain values: all that choosing a call depends on.
import ./state { State }
import ./ticket { Ticket }

// How long a walk-in who missed a call has to come back.
const time_to_return = 2m

// An errand's position among the center's errands. Forecasts compare a great many of these.
pub type ErrandIndex = Int where 0 <= it < 100

// Someone who's in line to be called. If they've missed a call, the second waits for `not_before`.
pub data Customer { number: Int, errand: ErrandIndex, appointment: Moment?, not_before: Moment? }

// An open counter.
pub data Desk { name: Text, handles: [Bool; 100] }

pub data Floor { line: List<Customer>, desks: List<Desk> }

pub fn Floor.of(state: State) -> Floor {
  var errands = Map<Text, ErrandIndex>()
  for index, slug in state.errands.all().keys() { errands[slug] = index }

  line = state.tickets.all_by(it => it.in_line).to_list().map(((number, ticket)) => {
    Customer {
      number,
      errand: index_of(errands, ticket.errand),
      appointment: ticket.appointment,
      not_before: second_call_from(ticket),
    }
  })

  desks = state.counters.all().to_list().map(((name, counter)) => {
    var handles = [false; 100]
    for errand in counter.errands { handles[index_of(errands, errand)] = true }
    Desk { name, handles }
  })

  Floor { line, desks }
}

fn index_of(errands: Map<Text, ErrandIndex>, slug: Str) -> ErrandIndex {
  errands.get(slug) else panic("an errand that's in use is never removed")
}

// Someone who missed an early call has until their appointment. If that's due, they're called again
// at once, since no walk-in may go ahead of them.
fn second_call_from(ticket: Ticket) -> Moment? {
  :missed_once(missed_at) = ticket.status else return none
  ticket.appointment else (missed_at + time_to_return)
}
