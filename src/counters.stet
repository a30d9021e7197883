// Opening and closing counters.
import error
import ./catalog
import ./state { Counter, State }

pub fn open(edit state: State, name: Str, take counter: Counter) {
  for errand in counter.errands { catalog.require_errand(state, errand) }
  state.counters.put(name, counter)
}

pub fn require_free(state: State, counter: Str) {
  if state.number_at(counter) is not none {
    fail error.conflict("That counter still has a customer.", code: "counter_busy")
  }
}

pub fn close(edit state: State, name: Str) {
  require_free(state, name)
  state.counters.remove(name)
}

// Closes those of the chosen counters that have no customer.
pub fn close_free(edit state: State, is_chosen: fn(Counter) -> Bool) {
  claim every name: Text {
    if (old state).counters.row(name) is some(was)
        and is_chosen(was)
        and state.number_at(name) is none {
      state.counters.row(name) is none
    } else {
      state.counters.row(name) == (old state).counters.row(name)
    }
  }

  for (name, counter) in state.counters.all().to_list() {
    if is_chosen(counter) and state.number_at(name) is none { state.counters.remove(name) }
  }
}
