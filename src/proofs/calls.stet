// Why a decision that's made on the Floor keeps the rules that turns.stet states of the stored
// rows.
part of calls

proof fn floor_agrees_with_turns(
  state: State,
  counter: Str,
  now: Moment,
  floor: Floor,
  desk: Size,
) {
  require floor.shows(state, now), desk < floor.desks.size, floor.desks[desk].name == counter

  // An appointment on the floor that this desk handles is a stored one that the counter handles.
  claim every each in floor.line {
    every end: Moment {
      if each.appointment is some(at) and at < end and floor.desks[desk].handles[each.errand] {
        turns.has_appointment(state, counter, now, end)
      }
    }
  }

  // So a walk-in whom the decision keeps waiting for one may be passed over.
  claim every each in floor.line {
    if each.appointment is none
        and plan.is_needed_before(floor, desk, now, none, now + floor.takes[each.errand]) {
      turns.may_be_passed_over(state, each.number, counter, now)
    }
  }

  // Whoever is ready by their stored ticket is someone on the floor whom this desk can call.
  claim every mine: Int {
    if turns.is_ready(state, mine, counter, now) {
      any each in floor.line {
        each.number == mine
          and each.is_holder(state, now)
          and dispatch.can_call(floor, desk, now, each)
      }
    }
  }

  // Each errand has just one index.
  claim every a in floor.line {
    every b in floor.line {
      if a.is_holder(state, now)
          and b.is_holder(state, now)
          and turns.are_alike(state, a.number, b.number) {
        a.errand == b.errand
      }
    }
  }
}
