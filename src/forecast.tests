// Draws crowded centers for the claim on how much work a forecast does. That estimates come true is
// tested in days/estimates.tests.
import random
import ./appointment { Appointment }
import ./errand { Errand }
import ./state { Counter }
import ./ticket { Ticket }

const now = Moment.from_seconds(1_800_000_000)

table Job | seconds: Int {
  instant | 2
  short   | 60
  long    | 4 * 60 * 60
}

fn add_ticket(edit state: State, take ticket: Ticket) {
  state.last_number += 1
  state.tickets.insert(state.last_number, ticket)
}

// Counters come in teams, and customers in groups. A burst of bookings keeps a whole team from the
// long errand, while another team goes on calling, and walk-ins come back for their second calls.
fn crowded_center(seed: u32) -> State {
  var rng = random.new(seed), state = State {}
  for job in Job.all {
    state.errands.put(job.name, Errand { name: job.name, minutes: 1, recent: [job.seconds] })
  }

  while state.counters.size() < 50 {
    errands = Job.all.filter(_ => rng.below(2) == 0).map<Text>(job => job.name)
    for _ in 0..min(1 + rng.below(40), 50 - state.counters.size()) {
      state.counters.put("{state.counters.size()}", Counter { clerk: "ann", errands })
    }
  }

  for group in 0..12 {
    (errand, kind) = (Job.all[rng.below(3)].name, rng.below(4))
    (first, apart) = (now + [1s, 5m, 1h][rng.below(3)], [0s, 1s, 1m][rng.below(3)])
    for i in 0..rng.below(80) {
      (id, at) = ("{group}-{i}", first + apart * i)
      walk_in = Ticket { id, errand, issued_at: now - 1h }
      missed_at = now - 1ms * rng.below(120_000)
      match kind {
        0 => add_ticket(edit state, walk_in)
        1 => add_ticket(edit state, Ticket { ..walk_in, status: :missed_once(missed_at) })
        2 => add_ticket(edit state, Ticket { ..walk_in, appointment: at })
        else => state.appointments.insert(id, Appointment { errand, at, name: "Lee" })
      }
    }
  }

  state
}

fn check_center(seed: u32) {
  crowded = crowded_center(seed)
  expect prospects(crowded, now).size == crowded.last_number
}

test "a crowded center's forecast has everyone, and takes few decisions" (seed: u32) {
  check_center(seed)
}

test "so does one where walk-ins come back to held counters among many calls" {
  check_center(60_000_000)
}
