// Which errands are offered, and how one is withdrawn.
import error
import ./appointment
import ./state { State }

const max_deleted_at_once = 10_000

pub fn require_errand(state: State, errand: Str) {
  if not state.errands.has(errand) {
    fail error.new(422, "There's no such errand.", code: "unknown_errand")
  }
}

fn require_unneeded(state: State, errand: Str, now: Moment) {
  _ = error.found(state.errands.get(errand))
  unused = state.appointments.all_by(it => it.unused).under(errand)
  is_needed = state.tickets.count_by(it => it.in_line, errand) > 0
    or state.tickets.all_by(it => it.at_counter).values().any(ticket => ticket.errand == errand)
    or state.has_counter_for(errand)
    or unused.from((errand, now - appointment.max_late)).count() > 0
  if is_needed {
    fail error.conflict("A counter, a ticket or a booking has that errand.", code: "errand_in_use")
  }
}

// Whether the errand has more unused bookings than one change may delete.
pub fn has_backlog(state: State, errand: Str) -> Bool {
  state.appointments.all_by(it => it.unused).under(errand).count() > max_deleted_at_once
}

// Deletes a batch of the bookings that nobody came for, of an errand that nobody needs.
pub fn delete_lapsed(edit state: State, errand: Str, now: Moment) {
  claim state.appointments.size() >= (old state).appointments.size() - 10_000
  claim every id: Text {
    state.appointments.row(id) is none
      or state.appointments.row(id) == (old state).appointments.row(id)
  }

  require_unneeded(state, errand, now)
  ids = state.appointments.all_by(it => it.unused).under(errand).limit(max_deleted_at_once).keys()
  for done, id in ids {
    invariant state.appointments.size() >= (old state).appointments.size() - done

    state.appointments.remove(id)
  }
}

// Removes an errand that nobody needs, along with the last of its bookings that nobody came for.
pub fn withdraw_errand(edit state: State, errand: Str, now: Moment) {
  delete_lapsed(edit state, errand, now)
  if state.appointments.all_by(it => it.unused).under(errand).count() > 0 {
    panic("the caller has deleted any backlog")
  }

  state.errands.remove(errand)
}
