// The center at one moment, as plain values: all that choosing a call depends on.
import ./state { State }

// An errand's position among the center's errands. Forecasts compare a great many of these.
pub type ErrandIndex = Int where 0 <= it < 100

// Someone who's in line to be called.
pub data Customer { number: Int, errand: ErrandIndex }

// An open counter.
pub data Desk { name: Text, handles: [Bool; 100] }

pub data Floor { line: List<Customer>, desks: List<Desk> }

pub fn Floor.of(state: State) -> Floor {
  var errands = Map<Text, ErrandIndex>()
  for index, slug in state.errands.all().keys() { errands[slug] = index }

  line = state.tickets.all_by(it => it.in_line).to_list().map(((number, ticket)) => {
    Customer { number, errand: index_of(errands, ticket.errand) }
  })

  desks = state.counters.all().to_list().map(((name, counter)) => {
    var handles = [false; 100]
    for errand in counter.errands { handles[index_of(errands, errand)] = true }
    Desk { name, handles }
  })

  Floor { line, desks }
}

fn index_of(errands: Map<Text, ErrandIndex>, slug: Str) -> ErrandIndex {
  errands.get(slug) else panic("an errand that's in use is never removed")
}
