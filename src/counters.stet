// Opening and closing counters.
import error
import ./catalog
import ./state { Counter, State }

pub fn open(edit state: State, name: Str, take counter: Counter) {
  for errand in counter.errands { catalog.require_errand(state, errand) }
  state.counters.put(name, counter)
}

pub fn require_free(state: State, counter: Str) {
  if state.number_at(counter) is not none {
    fail error.conflict("That counter still has a customer.", code: "counter_busy")
  }
}

pub fn close(edit state: State, name: Str) {
  require_free(state, name)
  state.counters.remove(name)
}

// Closes those of a clerk's counters that have no customer, so that estimates stop counting on
// them.
pub fn close_free_counters(edit state: State, clerk: Str) {
  claim every name: Text {
    state.counters.row(name) == (old state).counters.row(name)
      or state.tickets.rows_with(it => it.at_counter, name).size() == 0
  }

  for (name, counter) in state.counters.all().to_list() {
    if counter.clerk == clerk and state.number_at(name) is none { state.counters.remove(name) }
  }
}
