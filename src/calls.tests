import ./days/model { day_after }
import ./ticket { Status }

test "of tickets that an earlier release saved, only one on its second call is exempt from waiting" {
  var day = day_after([:walk_in(:short), :walk_in(:long)])
  second_call = Status.second_call(Call { counter: "a", at: day.now })
  expect day.state.tickets.update(1, each => { each.status = second_call })
  expect day.state.tickets.update(2, each => { each.status = :missed_once(day.now) })

  miss(edit day.state, "a", 1, day.now)
  expect day.state.ticket(1).status == :closed(:no_show)
  recall(edit day.state, "a", 2, day.now)
  expect miss(edit day.state, "a", 2, day.now) fails e and e.code == "too_soon"
}
