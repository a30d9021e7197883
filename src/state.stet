// The stored data, and the rules that every change to it has to pass.
part stalls

import server/saved_state { Tx }
import server/store
import ./appointment { Appointment }
import ./errand { Errand }
import ./hours { Calendar, Hours }
import ./roles
import ./ticket { Call, Ticket }

// An open counter. `clerk` is the id of the account that opened it. `opened_at` is when its errands
// were last set, and none if that was before such times were saved.
pub data Counter { clerk: Text, errands: List<Text>, opened_at: Moment? = none }

pub fn Counter.is_from_before(self, midnight: Moment) -> Bool {
  at = @opened_at else return true
  at < midnight
}

// A call that a counter has made, and hasn't yet reported on.
pub data Service { number: Int, errand: Text, call: Call }

pub data TicketIndexes {
  id: store.Index<Text>,
  issued_at: store.Index<Moment>,
  in_line: store.Index<Text>,  // by errand
  at_counter: store.Index<Text>,
}

pub TicketIndexes is store.Indexes<Int, Ticket> {
  fn add_keys(edit self, _number: Int, row: Ticket) {
    @id.add_unique(row.id)
    @issued_at.add(row.issued_at)
    if row.is_in_line() { @in_line.add(row.errand) }
    if row.current_call() is some(call) { @at_counter.add_unique(call.counter) }
  }
}

pub data AppointmentIndexes {
  at: store.Index<Moment>,
  unused: store.Index<(Text, Moment)>,  // by errand and time, until its holder checks in
}

pub AppointmentIndexes is store.Indexes<Text, Appointment> {
  fn add_keys(edit self, _id: Text, row: Appointment) {
    @at.add(row.at)
    if row.ticket is none { @unused.add((row.errand, row.at)) }
  }
}

pub type State {
  pub errands: store.Table<Text, Errand> = store.Table(),
  pub counters: store.Table<Text, Counter> = store.Table(),
  pub appointments: store.Table<Text, Appointment, store.InMemory, AppointmentIndexes> =
    store.Table(),
  pub tickets: store.Table<Int, Ticket, store.InMemory, TicketIndexes> = store.Table(),
  pub last_number: Int = 0,
  pub hours: store.Table<Int, Hours> = store.Table(),

  // Only a later midnight ends a day, apart from one that was due when the hours were last set.
  pub midnights_counted_to: Moment = Moment.epoch(),
  pub owed_midnight: Moment? = none,

  // The calls whose counters were stalled when an errand was last saved. See stalls.stet.
  pub stalled_calls: List<Call> = [],
}

// The hours are a table's only row, since every change copies the other kinds of field.
pub const hours_key = 0

pub State is store.Tables

pub fn State.ticket(self, number: Int) -> Ticket {
  @tickets.get(number) else panic("no ticket is ever removed")
}

pub fn State.errand(self, slug: Str) -> Errand {
  @errands.get(slug) else panic("an errand that's in use is never removed")
}

pub fn State.counter(self, name: Str) -> Counter {
  @counters.get(name) else panic("the caller found that the counter is open")
}

// Returns none until a manager sets the hours.
pub fn State.calendar(self) -> Calendar? { Calendar(try @hours.get(hours_key)) }

pub fn State.is_open(self, at: Moment) -> Bool {
  calendar = @calendar() else return true
  calendar.is_open(at)
}

// The latest midnight that has passed without its day being ended, if there is one.
pub fn State.midnight_due(self, now: Moment) -> Moment? {
  claim if result is some(midnight) { midnight <= now }

  calendar = try @calendar()
  latest = calendar.start_of(calendar.date_at(now))
  if @midnights_counted_to < latest <= now { return latest }
  owed = try @owed_midnight
  if owed <= now { owed } else { none }  // The clock may have been set back.
}

pub fn State.has_counter_for(self, errand: Str) -> Bool {
  claim result == any name: Text {
    @counters.row(name) is some(counter) and counter.errands.has(errand)
  }

  @counters.all().values().any(counter => counter.errands.has(errand))
}

// The number of the ticket that a counter has called, and hasn't yet reported on.
pub fn State.number_at(self, counter: Str) -> Int? {
  claim every number: Int {
    (result == number)
      == (@tickets.row(number)?.current_call() is some(call) and call.counter == counter)
  }

  @tickets.find(it => it.at_counter, counter)?.0
}

// Returns none if the counter is free.
pub fn State.service_at(self, counter: Str) -> Service? {
  number = try @number_at(counter)
  ticket = @ticket(number)
  call = ticket.current_call() else panic("a ticket that's at a counter has been called")
  Service { number, errand: ticket.errand, call }
}

// The time for a read to estimate from. If the clock is set back by up to a minute, the store's
// time stands still until it catches up. So this does too, or a new ticket would differ from its
// look-up.
pub fn State.time_at(self, clock: Moment) -> Moment {
  newest = @tickets.get(@last_number)?.issued_at else return clock
  if clock < newest <= clock + 1m { newest } else { clock }
}

pub const database = saved_state.Database<State>.new()

pub State is saved_state.Stored {
  keeps_members = true

  fn rules(before: State, after: State, edit tx: Tx) {
    // A new table won't compile until it's listed here, so think then about what rules it needs.
    State {
      errands,
      counters,
      appointments,
      tickets: _,
      last_number: _,
      hours: _,
      midnights_counted_to: _,
      owed_midnight: _,
      stalled_calls: _,
    } = after

    tx.guard_rule(
      "there are at most 100 errands",
      errands.size() <= max(100, before.errands.size()),
      message: "There are too many errands.",
    )

    tx.guard_rule(
      "at most 50 counters are open",
      counters.size() <= max(50, before.counters.size()),
      message: "Too many counters are open.",
    )

    // Past bookings pile up without limit, and a change that takes a second is refused.
    few_deleted = before.appointments.size() - appointments.size() <= 10_000
    kept_few_deleted = tx.keeps_rule("a change deletes at most 10,000 bookings", few_deleted)
    proved require kept_few_deleted

    guard_counters(before, after, edit tx)
    guard_tickets(before, after, edit tx)
    guard_calls(before, after, edit tx)
    guard_hours(before, after, edit tx)
  }
}

fn guard_counters(before: State, after: State, edit tx: Tx) {
  own_counter = after.counters.all_changes(before.counters, (_, was, is_now) => {
    counter = was else return true
    roles.may_work(tx, counter.clerk)
      or (tx.user_id == ""
        and is_now is none
        and before.midnight_due(tx.now) is some(midnight)
        and counter.is_from_before(midnight))
  })

  tx.guard_rule("only its clerk, a manager or the end of its day changes a counter", own_counter)

  nobody_stranded = after.counters.all_changes(before.counters, (name, _, is_now) => {
    is_now is not none or after.number_at(name) is none
  })

  kept_nobody_stranded = tx.keeps_rule("a counter doesn't close on a customer", nobody_stranded)
  proved require kept_nobody_stranded
}

fn guard_tickets(before: State, after: State, edit tx: Tx) {
  numbered_in_order = after.last_number >= before.last_number
    and after.tickets.all_changes(before.tickets, (number, was, is_now) => {
      is_now is not none and (was is not none or before.last_number < number <= after.last_number)
    })

  kept_numbered_in_order =
    tx.keeps_rule("tickets are numbered in order, and never removed", numbered_in_order)
  proved require kept_numbered_in_order

  in_steps = after.tickets.all_changes(before.tickets, (_, was, is_now) => match (was, is_now) {
    (some(earlier), some(later)) => ticket.is_step(earlier.status, later.status)
    (none, some(issued)) => issued.status is :waiting
    (_, none) => true
  })

  kept_in_steps = tx.keeps_rule("someone who misses a call gets exactly one more", in_steps)
  proved require kept_in_steps

  // Holders have no accounts, so a change that's made by one isn't theirs.
  left_by_holder = tx.user_id == "" or after.tickets.all_changes(before.tickets, (_, _, is_now) => {
    is_now?.status is not some(:closed(:left))
  })

  kept_left_by_holder = tx.keeps_rule("no account gives up a customer's ticket", left_by_holder)
  proved require kept_left_by_holder

  // A ticket gains its wait at the first call, and the time of its first miss at the second. Its
  // id, errand, appointment, time of issue and estimate are never rewritten.
  as_issued = after.tickets.all_changes(before.tickets, (_, was, is_now) => {
    (some(earlier), some(later)) = (was, is_now) else return true
    waited_seconds = if earlier.status is :waiting {
      later.waited_seconds
    } else {
      earlier.waited_seconds
    }

    first_missed_at = match (earlier.status, later.status) {
      (:missed_once(at), :second_call(call)) => some(min(at, call.at))
      else => earlier.first_missed_at
    }

    later == Ticket { ..earlier, status: later.status, waited_seconds, first_missed_at }
  })

  kept_as_issued =
    tx.keeps_rule("a ticket only changes its status, and gains its wait and first miss", as_issued)
  proved require kept_as_issued

  // After the clock is set back by more than that, there's no telling how long they've had.
  had_time = after.tickets.all_changes(before.tickets, (_, _, is_now) => {
    some(Ticket { status: :closed(:no_show), first_missed_at: some(at), .. }) =
      is_now else return true
    tx.now >= at + 2m or tx.now < at - 2m
  })

  kept_had_time = tx.keeps_rule("a no-show has had two minutes since their first miss", had_time)
  proved require kept_had_time
}

// These hold each call to the stored rows, whichever route makes it and however it was chosen.
fn guard_calls(before: State, after: State, edit tx: Tx) {
  // Who is due goes by the call's time, so a stale one would let a walk-in past them.
  on_time = all_calls(before, after, (_, _, call) => call.at == tx.now)
  kept_on_time = tx.keeps_rule("a call is saved with the time that it's made", on_time)
  proved require kept_on_time

  at_right_counter = all_calls(before, after, (_, called, call) => {
    after.counters.get(call.counter) is some(counter) and counter.errands.has(called.errand)
  })

  kept_at_right_counter =
    tx.keeps_rule("a call is to an open counter that handles the errand", at_right_counter)
  proved require kept_at_right_counter

  in_ticket_order = all_calls(before, after, (number, called, _) => {
    if called.appointment is not none or called.status is not :first_call(_) { return true }
    not after.has_walk_in_before(number, called.errand)
  })

  kept_in_ticket_order =
    tx.keeps_rule("walk-ins for an errand are first called in ticket order", in_ticket_order)
  proved require kept_in_ticket_order

  due_first = all_calls(before, after, (_, called, call) => {
    if called.appointment is not none { return true }

    // `at_right_counter` refuses a call to a counter that isn't open.
    counter = after.counters.get(call.counter) else return true
    not counter.errands.any(errand => after.has_due_holder(errand, call.at))
  })

  kept_due_first = tx.keeps_rule("a due appointment goes ahead of any walk-in", due_first)
  proved require kept_due_first
}

fn State.has_walk_in_before(self, number: Int, errand: Str) -> Bool {
  claim if result {
    any earlier: Int {
      earlier < number
        and @tickets.row(earlier) is some(other)
        and other.errand == errand
        and other.appointment is none
        and other.status is :waiting
    }
  }

  in_line = @tickets.all_with_key(it => it.in_line, errand).to_list()
  in_line.any(((earlier, other)) => {
    earlier < number and other.appointment is none and other.status is :waiting
  })
}

fn State.has_due_holder(self, errand: Str, now: Moment) -> Bool {
  claim if result {
    any number: Int {
      @tickets.row(number) is some(other)
        and other.errand == errand
        and other.is_in_line()
        and other.appointment is some(at)
        and at <= now
    }
  }

  in_line = @tickets.all_with_key(it => it.in_line, errand).to_list()
  in_line.any(((_, other)) => other.appointment is some(at) and at <= now)
}

// Whether `rule` holds for each call that a change made.
fn all_calls(before: State, after: State, rule: fn(Int, Ticket, Call) -> Bool) -> Bool {
  after.tickets.all_changes(before.tickets, (number, _, is_now) => {
    changed = is_now else return true
    rule(number, changed, changed.current_call() else return true)
  })
}

fn guard_hours(before: State, after: State, edit tx: Tx) {
  now = tx.now
  issued_while_open = after.tickets.all_changes(before.tickets, (_, was, is_now) => {
    (none, some(issued)) = (was, is_now) else return true
    issued.appointment is not none or after.is_open(now)
  })

  kept_issued_while_open =
    tx.keeps_rule("no walk-in ticket is issued while we're closed", issued_while_open)
  proved require kept_issued_while_open

  booked_while_open = after.appointments.all_new_values(
    before.appointments,
    booked => booked.at,
    at => after.is_open(at),
  )

  kept_booked_while_open =
    tx.keeps_rule("no booking is made for a time when we're closed", booked_while_open)
  proved require kept_booked_while_open
}
