// Plays generated days at a small center, and holds every new ticket and every call to the rules as
// SPEC.md and NOTES.md word them. The `Day` keeps its own books, and asks the real code only what
// it decided.
import random
import ./appointment { Appointment }
import ./bookings { book }
import ./calls { call_next, finish, miss, Next, recall }
import ./counters
import ./errand { Errand }
import ./forecast { Prospect }
import ./kiosk { check_in, walk_in }
import ./state { Counter }
import ./ticket { Call, Status }

table Job | minutes: Int {
  short   | 2
  medium  | 5
  long    | 13
}

type Window = a | b | c
type Pick = Int where 0 <= it <= 3
type Soon = Int where 0 <= it <= 20

type Step =
  | walk_in(Job)
  | book(Job, minutes_ahead: Soon)
  | check_in(Pick)
  | leave(Pick)
  | open(Window, Job, Job)
  | close(Window)
  | call(Window)
  | miss(Window)
  | recall(Window, from_last: Pick)
  | forget(Window)
  | pass(minutes: Pick)
  | pass_an_hour

data Booking { id: Text, job: Job, at: Moment }
data Person { number: Int, job: Job, at: Moment?, calls: Int = 0, missed_at: Moment? = none }
data Serving { person: Person, until: Moment, is_forgotten: Bool = false }

// A service takes just its job's minutes, unless its clerk forgets to report it. The expected times
// never change.
data Day {
  state: State,
  now: Moment = Moment.from_seconds(1_800_000_000),
  ids: Int = 0,
  bookings: List<Booking> = [],
  line: List<Person> = [],
  open: Map<Window, List<Job>> = Map(),
  serving: Map<Window, Serving> = Map(),
  held_until: Map<Window, Moment> = Map(),
}

// When they can have their second call, if they've missed their first.
fn Person.back_at(self) -> Moment? { @missed_at.map(missed_at => @at else (missed_at + 2m)) }

// Begins with two counters that share an errand, so that a few steps reach the hard cases.
fn Day.new() -> Day {
  var day = Day { state: State {} }
  for job in Job.all {
    day.state.errands.put(job.name, Errand(job.name, job.minutes))
  }

  day.take_step(:open(:a, :short, :long))
  day.take_step(:open(:b, :medium, :long))
  day
}

fn Day.new_id(edit self) -> Text {
  @ids += 1
  @ids.zero_pad(6)
}

fn Day.take_step(edit self, step: Step) {
  match step {
    :walk_in(job) => {
      id = @new_id()
      (number, told) = walk_in(edit @state, id, job.name, @now)
      @check_issued(number, told)
      @line.push(Person { number, job, at: none })
    }
    :book(job, minutes) => {
      booking = Booking { id: @new_id(), job, at: @now + 1m * minutes }
      book(
        edit @state,
        booking.id,
        Appointment { errand: job.name, at: booking.at, name: "Lee" },
        @now,
      )
      @bookings.push(booking)
    }
    :check_in(pick) => if pick < @bookings.size { @arrive(@bookings.remove(pick)) }
    :leave(pick) => if pick < @line.size {
      id = copy @state.ticket(@line.remove(pick).number).id
      leave(edit @state, id)
    }
    :open(window, first, second) => {
      counters.open(edit @state, window.name, Counter {
        clerk: "ann",
        errands: [first.name, second.name],
      })

      @open[window] = [first, second]
    }
    :close(window) => if not @serving.has(window) {
      counters.close(edit @state, window.name)
      _ = @open.swap_remove(window)
    }
    :call(window) => { _ = @call(window) }
    :miss(window) => @miss(window)
    :recall(window, pick) => if pick < @line.size { @recall(window, @line[@line.size - 1 - pick]) }
    :forget(window) => if edit @serving.get(window) is some(serving) { serving.is_forgotten = true }
    :pass(minutes) => for _ in 0..minutes { @tick() }
    :pass_an_hour => for _ in 0..60 { @tick() }
  }
}

// Has a counter report a miss if it has someone, and checks the answer.
fn Day.miss(edit self, window: Window) {
  person = (@serving.get(window) else return).person
  is_too_soon = person.missed_at is some(at) and @now < at + 2m
  before = copy @state.ticket(person.number)
  miss(edit @state, window.name, person.number, @now) catch e {
    expect is_too_soon and e.status == 409 and e.code == "too_soon"
    expect @state.ticket(person.number) == before
    return
  }

  expect not is_too_soon
  _ = @serving.swap_remove(window)
  if person.calls == 1 { @line.push(Person { ..person, missed_at: @now }) }
  expect @state.ticket(person.number).is_in_line() == (person.calls == 1)
}

fn Day.arrive(edit self, booking: Booking) {
  id = @new_id()
  (number, told) = check_in(edit @state, booking.id, id, @now) catch e {
    expect e.status == 409 and @now > booking.at + 15m
    return
  }

  expect @now <= booking.at + 15m
  @check_issued(number, told)
  @line.push(Person { number, job: booking.job, at: booking.at })
}

// A new ticket says what the board does once the change is complete, and that wait is saved.
fn Day.check_issued(self, number: Int, told: Prospect) {
  expect forecast.prospects(@state, @now).get(number) == told
  expect @state.ticket(number).estimated_seconds == told.wait_seconds
}

fn Day.tick(edit self) {
  @now += 1m
  for window in Window.all {
    Serving { person, until, is_forgotten } = @serving.get(window) else continue
    if is_forgotten or until > @now { continue }
    finish(edit @state, window.name, person.number, @now)
    @state.errands.put(person.job.name, Errand(person.job.name, person.job.minutes))
    _ = @serving.swap_remove(window)
  }
}

fn Day.free_at(self, window: Window) -> Moment {
  until = @serving.get(window)?.until else return @now
  if until > @now { until } else { @now + 1m }
}

fn Day.is_stalled(self, window: Window) -> Bool {
  @serving.get(window) is some(serving) and @now > serving.until + 1h
}

// The appointments that would begin before a job that starts now has ended.
fn Day.appointments_during(self, job: Job) -> List<(Job, Moment)> {
  coming = @bookings.filter(each => each.at > @now).map(each => (each.job, each.at))
  here = @line.filter_map(each => (each.job, try each.at))
  (coming + here).filter(((_, at)) => at < @now + 1m * job.minutes)
}

// Has a counter call if it's open and free, checks the answer, and returns who was called.
fn Day.call(edit self, window: Window) -> Person? {
  jobs = try @open.get(window)
  if @serving.has(window) { return none }
  callable = @line.filter(each => jobs.has(each.job) and (each.back_at() else @now) <= @now)
  due = callable.filter(each => each.at is some(at) and at <= @now)

  next = call_next(edit @state, window.name, @now)
  expect (next is :nobody) == callable.is_empty()
  @held_until[window] = if next is :held(until) { until } else { @now }
  person = match next {
    :called(number) => callable.first_where(each => each.number == number)
    :held(_) | :nobody => none
  }

  expect (next is :called(_)) == (person is not none)
  if not due.is_empty() {
    expect person == due.min_by(each => (each.at else @now, each.number))
  } else {
    @check_gaps(window, jobs, callable, person)
    expect next == @plain_answer(window, callable)
  }

  called = try person
  @begin_serving(window, called)
  called
}

fn Day.begin_serving(edit self, window: Window, called: Person) {
  @line.retain(each => each.number != called.number)
  until = @now + 1m * called.job.minutes
  @serving[window] = Serving { person: Person { ..called, calls: called.calls + 1 }, until }
}

// Has a counter recall this person if it's open, and checks the answer.
fn Day.recall(edit self, window: Window, person: Person) {
  if not @open.has(window) { return }
  refusal = @plain_refusal(window, person)
  before = copy @state.ticket(person.number)
  recall(edit @state, window.name, person.number, @now) catch e {
    expect e.status == 409 and refusal is some(code) and e.code == code
    expect @state.ticket(person.number) == before
    return
  }

  expect refusal is none
  status = Status.second_call(Call { counter: window.name, at: @now })
  expect @state.ticket(person.number)
    == Ticket { ..before, status, first_missed_at: person.missed_at }
  @begin_serving(window, person)
}

fn Day.plain_refusal(self, window: Window, person: Person) -> Text? {
  jobs = @open[window]
  if @serving.has(window) { return "counter_busy" }
  if person.at is not none or person.calls != 1 { return "not_missed" }
  if not jobs.has(person.job) { return "wrong_errand" }
  if @line.any(each => jobs.has(each.job) and each.at is some(at) and at <= @now) {
    return "appointment_due"
  }

  if @is_done_by(person, @first_to_need(window, none)) { none } else { "counter_needed" }
}

fn Day.check_gaps(self, window: Window, jobs: [Job], callable: [Person], person: Person?) {
  // A walk-in is only passed over for an appointment that this counter could be needed for.
  for other in callable.filter(each => each.at is none) {
    if person is some(called) and called.at is none and called.number <= other.number { continue }
    expect person?.job != other.job or person?.at is not none
    expect @appointments_during(other.job).any(((job, _)) => jobs.has(job))
  }

  // Each appointment that a walk-in runs into has another counter that will be free for it.
  called = person else return
  if called.at is not none { return }
  for (job, at) in @appointments_during(called.job) {
    if not jobs.has(job) { continue }
    expect @working_windows().any(other => {
      other != window and @open[other].has(job) and @free_at(other) <= at
    })
  }
}

// Those that are open and not stalled, with the fewest errands first.
fn Day.working_windows(self) -> List<Window> {
  working = @open.keys().filter(window => not @is_stalled(window))
  working.sorted_by(window => (Set.of(@open[window]).size, Int(window)))
}

// An appointment that's still to be served. It has a `number` if its holder has checked in.
data Slot { job: Job, at: Moment, number: Int? }

// The first appointment that no other counter can take on time, if ticket `left_out` had none.
fn Day.first_to_need(self, window: Window, left_out: Int?) -> Slot? {
  here = @line
    .filter(each => each.number != left_out)
    .sorted_by(each => each.number)
    .filter_map(each => Slot { job: each.job, at: try each.at, number: each.number })
  coming = @bookings
    .filter(each => each.at > @now)
    .map(each => Slot { job: each.job, at: each.at, number: none })

  var free_at = Map.of(Window.all, each => (each, @free_at(each)))
  for slot in (here + coming).sorted_by(each => each.at) {
    start = max(slot.at, @now)
    others = @working_windows().filter(each => each != window and @open[each].has(slot.job))
    soonest = others.min_by(each => max(free_at[each], start))
    if @open[window].has(slot.job) and others.all(each => free_at[each] > start) { return slot }
    if soonest is some(other) {
      free_at[other] = max(free_at[other], start) + 1m * slot.job.minutes
    }
  }

  none
}

fn Day.is_done_by(self, person: Person, slot: Slot?) -> Bool {
  slot is none or (slot is some(needed) and @now + 1m * person.job.minutes <= needed.at)
}

// What a free counter is told when none of those whom it could call is due.
fn Day.plain_answer(self, window: Window, callable: [Person]) -> Next {
  walk_ins = callable.filter(each => each.at is none).sorted_by(each => each.number)
  early =
    callable.filter(each => each.at is not none).sorted_by(each => (each.at else @now, each.number))
  needed = @first_to_need(window, none)
  for person in walk_ins + early {
    if @is_done_by(person, needed) or needed?.number == person.number {
      return :called(person.number)
    }
  }

  if early.first() is some(first) and @is_done_by(first, @first_to_need(window, first.number)) {
    return :called(first.number)
  }

  if callable.is_empty() { :nobody } else { :held(needed?.at else panic("everyone fits")) }
}

fn day_after(steps: [Step]) -> Day {
  var day = Day.new()
  for step in steps { day.take_step(step) }
  day
}

// Generated lists of steps seldom get several counters, bookings and misses going at once.
fn busy_steps(seed: u32) -> List<Step> {
  var rng = random.new(seed), steps = List<Step>()
  for _ in 0..rng.below(100) {
    (job, other, window) = (Job.all[rng.below(3)], Job.all[rng.below(3)], Window.all[rng.below(3)])
    steps.push(match rng.below(12) {
      0 | 1 => :walk_in(job)
      2 | 3 => :book(job, rng.below(21))
      4 => :check_in(rng.below(4))
      5 => :open(window, job, other)
      6..=8 => :call(window)
      9 => :miss(window)
      else => :pass(rng.below(4))
    })
  }

  steps
}

// Bunched bookings, some of whose holders come early, so that free counters are being kept.
fn rush_steps(seed: u32) -> List<Step> {
  var rng = random.new(seed), steps = List<Step>()
  steps.push(:open(:c, Job.all[rng.below(3)], :long))
  for _ in 0..2 + rng.below(5) {
    steps.push(:book([Job.medium, :long, :long][rng.below(3)], 1 + rng.below(14)))
  }

  for _ in 0..1 + rng.below(3) { steps.push(:check_in(rng.below(4))) }
  for _ in 0..rng.below(3) { steps.push(:walk_in(Job.all[rng.below(3)])) }
  for _ in 0..rng.below(6) {
    window = Window.all[rng.below(3)]
    steps.push(if rng.below(4) == 0 { :miss(window) } else { :call(window) })
  }

  steps
}

// Walk-ins who have missed a call, and clerks who try to recall them as appointments come up.
fn recall_steps(seed: u32) -> List<Step> {
  var rng = random.new(seed), steps = List<Step>()
  steps.push(:open(:c, Job.all[rng.below(3)], :long))
  for _ in 0..4 { steps.push(:walk_in(Job.all[rng.below(3)])) }
  for window in Window.all { steps.extend([:call(window), :miss(window)]) }
  for _ in 0..rng.below(30) {
    window = Window.all[rng.below(3)]
    steps.push(match rng.below(10) {
      0..=2 => :book(Job.all[rng.below(3)], rng.below(15))
      3 => :check_in(rng.below(2))
      4 => :pass(rng.below(4))
      5 => :miss(window)
      else => :recall(window, rng.below(4))
    })
  }

  steps
}

// Clerks who forget their customers. It ends around the time that their counters stall.
fn forgetful_steps(seed: u32) -> List<Step> {
  var rng = random.new(seed), steps = List<Step>()
  steps.push(:open(:c, Job.all[rng.below(3)], :long))
  for _ in 0..4 { steps.push(:walk_in(Job.all[rng.below(3)])) }
  for window in Window.all {
    if rng.below(2) == 0 { steps.extend([:call(window), :forget(window)]) }
  }

  steps.push(:pass_an_hour)
  for _ in 0..rng.below(10) { steps.push(:pass(rng.below(4))) }
  steps
}

type Steps = List<Step> where it.size <= 60

test "every call keeps the rules" (steps: Steps, seed: u32) {
  _ = day_after(steps)
  _ = day_after(busy_steps(seed) + steps)
}

test "in a rush of early holders, calls keep the rules and estimates come true" (seeds: [u32; 8]) {
  for seed in seeds { check_forecast(day_after(rush_steps(seed))) }
}

test "recalls keep the rules, and estimates come true after them" (seeds: [u32; 8]) {
  for seed in seeds { check_forecast(day_after(recall_steps(seed))) }
}

test "no call or estimate relies on a stalled counter" (seed: u32) {
  for later in [rush_steps(seed), recall_steps(seed), busy_steps(seed)] {
    check_forecast(day_after(forgetful_steps(seed) + later))
  }
}

test "if everyone does as expected, every estimate and place comes true" (steps: Steps, seed: u32) {
  check_forecast(day_after(steps))
  check_forecast(day_after(steps + busy_steps(seed)))
}

test "if nobody answers from now on, everyone in line gets a second call, and no more" (seed: u32) {
  var day = day_after(busy_steps(seed) + [:open(:a, :short, :long), :open(:b, :medium, :long)])
  var owed = Map.of(day.line, each => (each.number, 2 - each.calls))
  for _ in 0..120 {
    for window in Window.all {
      if day.serving.get(window)?.is_forgotten == true { day.miss(window) }
      while day.call(window) is some(person) {
        owed[person.number] -= 1
        day.take_step(:forget(window))  // If the miss is too soon, the clerk tries each minute.
        day.miss(window)
      }
    }

    day.tick()
  }

  for number, calls in owed {
    expect calls == 0 and day.state.ticket(number).status == :closed(:no_show)
  }
}

test "a held counter is expected to call someone who comes back and just fits" {
  missed: List<Step> = [:close(:b), :walk_in(:short), :call(:a), :miss(:a)]
  day = day_after(missed + [:walk_in(:long), :book(:long, 4)])
  expect forecast.prospects(day.state, day.now)[1].wait_seconds == 120
  check_forecast(day)
}

test "a held counter is expected to call someone who comes back once it's no longer needed" {
  missed: List<Step> = [:walk_in(:long), :call(:a), :miss(:a)]
  day = day_after(missed + [:walk_in(:long), :book(:medium, 5), :check_in(0), :book(:long, 8)])
  expect forecast.prospects(day.state, day.now)[1].wait_seconds == 120
  check_forecast(day)
}

// A clerk who is told to hold waits until then, unless someone for them is due or has just come
// back.
fn Day.is_resting(self, window: Window) -> Bool {
  theirs = @line.filter(each => @open[window].has(each.job))
  @now < (@held_until.get(window) else @now)
    and not theirs.any(each => each.back_at() == @now or (each.at is some(at) and at <= @now))
}

fn check_forecast(take before: Day) {
  var day = before, actual = Map<Int, Prospect>(), places = Map<Job, Int>()
  start = day.now
  told = forecast.prospects(day.state, start)
  expect told.keys().sorted() == day.line.map(each => each.number).sorted()

  // Those who are late aren't expected. Of the counters, those with the fewest errands ask first.
  day.bookings.retain(each => each.at > start)
  day.held_until = Map()
  windows = day.working_windows()

  // A forgotten service ends when it's expected to, unless its counter has stalled.
  for window in windows {
    person = copy (day.serving.get(window) else continue).person
    day.serving[window] = Serving { person, until: day.free_at(window) }
  }

  while day.now <= start + 24h
      and actual.size < told.count((_, each) => each.wait_seconds is not none) {
    while day.bookings.find_where(each => each.at == day.now) is some(i) {
      day.arrive(day.bookings.remove(i))
    }

    for window in windows {
      if day.is_resting(window) { continue }
      person = day.call(window) else continue
      if not told.has(person.number) { continue }
      places.increment(person.job)
      actual[person.number] = Prospect {
        place: places[person.job],
        wait_seconds: (day.now - start).seconds(),
      }
    }

    day.tick()
  }

  for number, prospect in told {
    expect actual.get(number) == if prospect.wait_seconds is none { none } else { some(prospect) }
  }

  // Nobody is left without an estimate while a working counter handles their errand.
  for person in day.line.filter(each => told.has(each.number)) {
    expect not windows.any(window => day.open[window].has(person.job))
  }
}

test "of tickets that an earlier release saved, only one on its second call is exempt from waiting" {
  var day = day_after([:walk_in(:short), :walk_in(:long)])
  second_call = Status.second_call(Call { counter: "a", at: day.now })
  expect day.state.tickets.update(1, each => { each.status = second_call })
  expect day.state.tickets.update(2, each => { each.status = :missed_once(day.now) })

  miss(edit day.state, "a", 1, day.now)
  expect day.state.ticket(1).status == :closed(:no_show)
  recall(edit day.state, "a", 2, day.now)
  expect miss(edit day.state, "a", 2, day.now) fails e and e.code == "too_soon"
}
