// The center at one moment, as plain values: all that choosing a call depends on.
import ./state { State }
import ./ticket { Ticket }

// How long a walk-in who missed a call has to come back.
const time_to_return = 2m

// An errand's position among the center's errands. Forecasts compare a great many of these.
pub type ErrandIndex = Int where 0 <= it < 100

// `returning` is a walk-in who missed a call, and can have their second from that time on.
pub type Kind = walk_in | returning(Moment)

// Someone who's in line to be called.
pub data Customer { number: Int, errand: ErrandIndex, kind: Kind }

// An open counter.
pub data Desk { name: Text, handles: [Bool; 100] }

pub data Floor { line: List<Customer>, desks: List<Desk> }

pub fn Floor.of(state: State) -> Floor {
  var errands = Map<Text, ErrandIndex>()
  for index, slug in state.errands.all().keys() { errands[slug] = index }

  line = state.tickets.all_by(it => it.in_line).to_list().map(((number, ticket)) => {
    Customer { number, errand: index_of(errands, ticket.errand), kind: kind_of(ticket) }
  })

  desks = state.counters.all().to_list().map(((name, counter)) => {
    var handles = [false; 100]
    for errand in counter.errands { handles[index_of(errands, errand)] = true }
    Desk { name, handles }
  })

  Floor { line, desks }
}

fn index_of(errands: Map<Text, ErrandIndex>, slug: Str) -> ErrandIndex {
  errands.get(slug) else panic("an errand that's in use is never removed")
}

fn kind_of(ticket: Ticket) -> Kind {
  if ticket.status is :missed_once(at) { :returning(at + time_to_return) } else { :walk_in }
}
