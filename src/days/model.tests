// A slow model of a day at a small center. It holds every new ticket and every call to the rules as
// SPEC.md and NOTES.md word them. The `Day` keeps its own books, and asks the real code only what
// it decided.
import ../appointment { Appointment }
import ../bookings { book }
import ../calls { call_next, finish, miss, Next, recall }
import ../counters
import ../errand { Errand }
import ../forecast { Prospect }
import ../kiosk { check_in, walk_in }
import ../queue
import ../state { Counter, State }
import ../ticket { Call, Status, Ticket }

pub table Job | minutes: Int {
  short       | 2
  medium      | 5
  long        | 13
}

pub type Window = a | b | c
pub type Pick = Int where 0 <= it <= 3
pub type Soon = Int where 0 <= it <= 20

pub type Step =
  | walk_in(Job)
  | book(Job, minutes_ahead: Soon)
  | check_in(Pick)
  | leave(Pick)
  | open(Window, Job, Job)
  | close(Window)
  | call(Window)
  | miss(Window)
  | recall(Window, from_last: Pick)
  | forget(Window)
  | pass(minutes: Pick)
  | pass_an_hour

pub data Booking { id: Text, job: Job, at: Moment }
pub data Person { number: Int, job: Job, at: Moment?, calls: Int = 0, missed_at: Moment? = none }
pub data Serving { person: Person, until: Moment, is_forgotten: Bool = false }

// When they can have their second call, if they've missed their first.
fn Person.back_at(self) -> Moment? { @missed_at.map(missed_at => @at else (missed_at + 2m)) }

// A service takes just its job's minutes, unless its clerk forgets to report it. The expected times
// never change.
pub data Day {
  state: State,
  now: Moment = Moment.from_seconds(1_800_000_000),
  ids: Int = 0,
  bookings: List<Booking> = [],
  line: List<Person> = [],
  open: Map<Window, List<Job>> = Map(),
  serving: Map<Window, Serving> = Map(),
  held_until: Map<Window, Moment> = Map(),
}

// Begins with two counters that share an errand, so that a few steps reach the hard cases.
fn Day.new() -> Day {
  var day = Day { state: State {} }
  for job in Job.all {
    day.state.errands.put(job.name, Errand(job.name, job.minutes))
  }

  day.take_step(:open(:a, :short, :long))
  day.take_step(:open(:b, :medium, :long))
  day
}

pub fn day_after(steps: [Step]) -> Day {
  var day = Day.new()
  for step in steps { day.take_step(step) }
  day
}

// These take a step in the real code, check its answer, and bring the books up to date.

pub fn Day.take_step(edit self, step: Step) {
  match step {
    :walk_in(job) => {
      id = @new_id()
      (number, told) = walk_in(edit @state, id, job.name, @now)
      @check_issued(number, told)
      @line.push(Person { number, job, at: none })
    }
    :book(job, minutes) => {
      booking = Booking { id: @new_id(), job, at: @now + 1m * minutes }
      book(
        edit @state,
        booking.id,
        Appointment { errand: job.name, at: booking.at, name: "Lee" },
        @now,
      )
      @bookings.push(booking)
    }
    :check_in(pick) => if pick < @bookings.size { @arrive(@bookings.remove(pick)) }
    :leave(pick) => if pick < @line.size {
      id = copy @state.ticket(@line.remove(pick).number).id
      queue.leave(edit @state, id)
    }
    :open(window, first, second) => {
      counters.open(edit @state, window.name, Counter {
        clerk: "ann",
        errands: [first.name, second.name],
      })

      @open[window] = [first, second]
    }
    :close(window) => if not @serving.has(window) {
      counters.close(edit @state, window.name)
      _ = @open.swap_remove(window)
    }
    :call(window) => { _ = @call(window) }
    :miss(window) => @miss(window)
    :recall(window, pick) => if pick < @line.size { @recall(window, @line[@line.size - 1 - pick]) }
    :forget(window) => if edit @serving.get(window) is some(serving) { serving.is_forgotten = true }
    :pass(minutes) => for _ in 0..minutes { @tick() }
    :pass_an_hour => for _ in 0..60 { @tick() }
  }
}

fn Day.new_id(edit self) -> Text {
  @ids += 1
  @ids.zero_pad(6)
}

pub fn Day.arrive(edit self, booking: Booking) {
  id = @new_id()
  (number, told) = check_in(edit @state, booking.id, id, @now) catch e {
    expect e.status == 409 and @now > booking.at + 15m
    return
  }

  expect @now <= booking.at + 15m
  @check_issued(number, told)
  @line.push(Person { number, job: booking.job, at: booking.at })
}

// A new ticket says what the board does once the change is complete, and that wait is saved.
fn Day.check_issued(self, number: Int, told: Prospect) {
  expect forecast.prospects(@state, @now).get(number) == told
  expect @state.ticket(number).estimated_seconds == told.wait_seconds
}

// Has a counter call if it's open and free, checks the answer, and returns who was called.
pub fn Day.call(edit self, window: Window) -> Person? {
  jobs = try @open.get(window)
  if @serving.has(window) { return none }
  callable = @line.filter(each => jobs.has(each.job) and (each.back_at() else @now) <= @now)
  due = callable.filter(each => each.at is some(at) and at <= @now)

  next = call_next(edit @state, window.name, @now)
  expect (next is :nobody) == callable.is_empty()
  @held_until[window] = if next is :held(until) { until } else { @now }
  person = match next {
    :called(number) => callable.first_where(each => each.number == number)
    :held(_) | :nobody => none
  }

  expect (next is :called(_)) == (person is not none)
  if not due.is_empty() {
    expect person == due.min_by(each => (each.at else @now, each.number))
  } else {
    @check_gaps(window, jobs, callable, person)
    expect next == @plain_answer(window, callable)
  }

  called = try person
  @begin_serving(window, called)
  called
}

fn Day.check_gaps(self, window: Window, jobs: [Job], callable: [Person], person: Person?) {
  // A walk-in is only passed over for an appointment that this counter could be needed for.
  for other in callable.filter(each => each.at is none) {
    if person is some(called) and called.at is none and called.number <= other.number { continue }
    expect person?.job != other.job or person?.at is not none
    expect @appointments_during(other.job).any(((job, _)) => jobs.has(job))
  }

  // Each appointment that a walk-in runs into has another counter that will be free for it.
  called = person else return
  if called.at is not none { return }
  for (job, at) in @appointments_during(called.job) {
    if not jobs.has(job) { continue }
    expect @working_windows().any(other => {
      other != window and @open[other].has(job) and @free_at(other) <= at
    })
  }
}

// Has a counter recall this person if it's open, and checks the answer.
fn Day.recall(edit self, window: Window, person: Person) {
  if not @open.has(window) { return }
  refusal = @plain_refusal(window, person)
  before = copy @state.ticket(person.number)
  recall(edit @state, window.name, person.number, @now) catch e {
    expect e.status == 409 and refusal is some(code) and e.code == code
    expect @state.ticket(person.number) == before
    return
  }

  expect refusal is none
  status = Status.second_call(Call { counter: window.name, at: @now })
  expect @state.ticket(person.number)
    == Ticket { ..before, status, first_missed_at: person.missed_at }
  @begin_serving(window, person)
}

fn Day.begin_serving(edit self, window: Window, called: Person) {
  @line.retain(each => each.number != called.number)
  until = @now + 1m * called.job.minutes
  @serving[window] = Serving { person: Person { ..called, calls: called.calls + 1 }, until }
}

// Has a counter report a miss if it has someone, and checks the answer.
pub fn Day.miss(edit self, window: Window) {
  person = (@serving.get(window) else return).person
  is_too_soon = person.missed_at is some(at) and @now < at + 2m
  before = copy @state.ticket(person.number)
  miss(edit @state, window.name, person.number, @now) catch e {
    expect is_too_soon and e.status == 409 and e.code == "too_soon"
    expect @state.ticket(person.number) == before
    return
  }

  expect not is_too_soon
  _ = @serving.swap_remove(window)
  if person.calls == 1 { @line.push(Person { ..person, missed_at: @now }) }
  expect @state.ticket(person.number).is_in_line() == (person.calls == 1)
}

pub fn Day.tick(edit self) {
  @now += 1m
  for window in Window.all {
    Serving { person, until, is_forgotten } = @serving.get(window) else continue
    if is_forgotten or until > @now { continue }
    finish(edit @state, window.name, person.number, @now)
    @state.errands.put(person.job.name, Errand(person.job.name, person.job.minutes))
    _ = @serving.swap_remove(window)
  }
}

// The rest work out what the answers should be, from the books alone.

// What a free counter is told when none of those whom it could call is due.
fn Day.plain_answer(self, window: Window, callable: [Person]) -> Next {
  walk_ins = callable.filter(each => each.at is none).sorted_by(each => each.number)
  early =
    callable.filter(each => each.at is not none).sorted_by(each => (each.at else @now, each.number))
  needed = @first_to_need(window, none)
  for person in walk_ins + early {
    if @is_done_by(person, needed) or needed?.number == person.number {
      return :called(person.number)
    }
  }

  if early.first() is some(first) and @is_done_by(first, @first_to_need(window, first.number)) {
    return :called(first.number)
  }

  if callable.is_empty() { :nobody } else { :held(needed?.at else panic("everyone fits")) }
}

fn Day.plain_refusal(self, window: Window, person: Person) -> Text? {
  jobs = @open[window]
  if @serving.has(window) { return "counter_busy" }
  if person.at is not none or person.calls != 1 { return "not_missed" }
  if not jobs.has(person.job) { return "wrong_errand" }
  if @line.any(each => jobs.has(each.job) and each.at is some(at) and at <= @now) {
    return "appointment_due"
  }

  if @is_done_by(person, @first_to_need(window, none)) { none } else { "counter_needed" }
}

// An appointment that's still to be served. It has a `number` if its holder has checked in.
data Slot { job: Job, at: Moment, number: Int? }

// The first appointment that no other counter can take on time, if ticket `left_out` had none.
fn Day.first_to_need(self, window: Window, left_out: Int?) -> Slot? {
  here = @line
    .filter(each => each.number != left_out)
    .sorted_by(each => each.number)
    .filter_map(each => Slot { job: each.job, at: try each.at, number: each.number })
  coming = @bookings
    .filter(each => each.at > @now)
    .map(each => Slot { job: each.job, at: each.at, number: none })

  var free_at = Map.of(Window.all, each => (each, @free_at(each)))
  for slot in (here + coming).sorted_by(each => each.at) {
    start = max(slot.at, @now)
    others = @working_windows().filter(each => each != window and @open[each].has(slot.job))
    soonest = others.min_by(each => max(free_at[each], start))
    if @open[window].has(slot.job) and others.all(each => free_at[each] > start) { return slot }
    if soonest is some(other) {
      free_at[other] = max(free_at[other], start) + 1m * slot.job.minutes
    }
  }

  none
}

fn Day.is_done_by(self, person: Person, slot: Slot?) -> Bool {
  slot is none or (slot is some(needed) and @now + 1m * person.job.minutes <= needed.at)
}

// The appointments that would begin before a job that starts now has ended.
fn Day.appointments_during(self, job: Job) -> List<(Job, Moment)> {
  coming = @bookings.filter(each => each.at > @now).map(each => (each.job, each.at))
  here = @line.filter_map(each => (each.job, try each.at))
  (coming + here).filter(((_, at)) => at < @now + 1m * job.minutes)
}

// Those that are open and not stalled, with the fewest errands first.
pub fn Day.working_windows(self) -> List<Window> {
  working = @open.keys().filter(window => not @is_stalled(window))
  working.sorted_by(window => (Set.of(@open[window]).size, Int(window)))
}

fn Day.is_stalled(self, window: Window) -> Bool {
  @serving.get(window) is some(serving) and @now > serving.until + 1h
}

pub fn Day.free_at(self, window: Window) -> Moment {
  until = @serving.get(window)?.until else return @now
  if until > @now { until } else { @now + 1m }
}

// A clerk who is told to hold waits until then, unless someone for them is due or has just come
// back.
pub fn Day.is_resting(self, window: Window) -> Bool {
  theirs = @line.filter(each => @open[window].has(each.job))
  @now < (@held_until.get(window) else @now)
    and not theirs.any(each => each.back_at() == @now or (each.at is some(at) and at <= @now))
}
