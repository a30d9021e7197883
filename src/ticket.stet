// One customer's ticket, and the steps that it may take.

// How long someone who missed a call has to come back.
const time_to_return = 2m

pub data Call { counter: Text, at: Moment }
pub type Outcome = served | no_show | left | turned_away

pub type Status =
  | waiting
  | first_call(Call)
  | missed_once(at: Moment)
  | second_call(Call)
  | closed(Outcome)

// Staff and the board know a ticket by its number, which is its key. `id` is the holder's secret.
// `appointment` is the time that was booked, and none for a walk-in. `estimated_seconds` is the
// wait that they were told at the kiosk, and `waited_seconds` is how long their first call really
// took. `first_missed_at` is saved by their second call, so it's none if that was made before such
// times were saved.
pub data Ticket {
  id: Text,
  errand: Text,
  appointment: Moment? = none,
  issued_at: Moment,
  status: Status = :waiting,
  estimated_seconds: Int? = none,
  waited_seconds: Int? = none,
  first_missed_at: Moment? = none,
}

// Every step that a saved ticket may take. state.stet holds each change to this.
pub table is_step(from: Status, to: Status) -> Bool {
  :waiting        | :first_call(_) or :closed(:left) or :closed(:turned_away) => true
  :first_call(_)  | :missed_once(_) or :closed(:served)   => true
  :missed_once(_) | :second_call(_) or :closed(:left)     => true
  :second_call(_) | :closed(:served) or :closed(:no_show) => true
  _               | _                                     => false
}

pub fn Ticket.is_in_line(self) -> Bool { @status is :waiting | :missed_once(_) }

// The call that the holder is answering, or has answered and is being served.
pub fn Ticket.current_call(self) -> Call? {
  match @status {
    :first_call(call) | :second_call(call) => call
    :waiting | :missed_once(_) | :closed(_) => none
  }
}

pub fn Ticket.call(edit self, take call: Call) {
  require @is_in_line()

  // Either way, the clock may have been set back.
  if @status is :missed_once(missed_at) {
    @first_missed_at = min(missed_at, call.at)
    @status = :second_call(call)
  } else {
    @waited_seconds = max(call.at - @issued_at, 0s).seconds()
    @status = :first_call(call)
  }
}

// When someone who missed a call will have had their time to come back. It's none if the clock has
// been set back so far that there's no telling how long ago the miss was.
pub fn return_deadline(missed_at: Moment, now: Moment) -> Moment? {
  if missed_at > now + time_to_return { none } else { missed_at + time_to_return }
}

// How much longer it is until the holder may be reported as missing their call, if it's too soon.
pub fn Ticket.time_left(self, now: Moment) -> Duration? {
  claim if result is some(left) { 0s < left <= 4m }

  deadline = try return_deadline(try @first_missed_at, now)
  if now < deadline { deadline - now } else { none }
}

pub fn Ticket.miss(edit self, now: Moment) {
  require @current_call() is not none

  @status = if @status is :first_call(_) { :missed_once(now) } else { :closed(:no_show) }
}

// Taken together, the steps give exactly two calls to someone who never answers. This is worded
// from their side, so that a slip in the table can't hide.
pub proof fn a_miss_earns_one_more_call(from: Status, to: Status) {
  require is_step(from, to)

  claim if to is :closed(:no_show) { from is :second_call(_) }
  claim if from is :first_call(_) { to is :missed_once(_) | :closed(:served) }
  claim if from is :missed_once(_) { to is :second_call(_) | :closed(:left) }
  claim if from is :second_call(_) { to is :closed(_) }
  claim from is not :closed(_)
}
