// Which counters are stalled, and so are left out of calls and estimates until their clerk reports.
//
// A counter is stalled for either of two reasons:
// - Its service is long overdue now, going by the errand's expected time (`is_long_overdue`).
// - It was stalled when an errand was last saved (`had_stalled`). A longer expected time would
//   otherwise end the stall, so `put_errand` first notes those calls in `State.stalled_calls`. A
//   note is of one call, so it stops counting once that call's finish or miss is reported.
//
// An open counter with neither reason is working (`is_working`). Those three are definitions for
// claims, and never run. The code asks `is_stalled` or `working_counters`, which are proved to
// agree with them.
part of state

// How far a service may run past its expected time before its counter is no longer counted on.
const max_overrun = 1h

// Whether the counter's service has run more than an hour past its errand's expected time, in whole
// milliseconds. A change's time has no finer part, and a read in the same one has to agree with it.
pub spec fn State.is_long_overdue(self, counter: Str, now: Moment) -> Bool {
  any number: Int {
    @tickets.row(number) is some(ticket)
      and ticket.current_call() is some(call)
      and call.counter == counter
      and @errands.row(ticket.errand) is some(errand)
      and (now - call.at).ms() > (errand.expected_seconds() + 60 * 60) * 1000
  }
}

// Whether the counter still has a call that had stalled it when an errand was last saved.
spec fn State.had_stalled(self, counter: Str) -> Bool {
  any number: Int {
    @tickets.row(number)?.current_call() is some(call)
      and call.counter == counter
      and @stalled_calls.has(call)
  }
}

// Whether the counter is open, and isn't stalled.
pub spec fn State.is_working(self, counter: Str, now: Moment) -> Bool {
  @counters.row(counter) is not none
    and not @is_long_overdue(counter, now)
    and not @had_stalled(counter)
}

// Whether the counter's service is long overdue, or was before its errand's expected time grew.
pub fn State.is_stalled(self, counter: Str, now: Moment) -> Bool {
  claim result == (@is_long_overdue(counter, now) or @had_stalled(counter))

  Service { errand, call, .. } = @service_at(counter) else return false
  expected = Duration.from_seconds(@errand(errand).expected_seconds())
  (now - call.at).ms() > (expected + max_overrun).ms() or @stalled_calls.has(call)
}

// The names of the open counters that aren't stalled. They're in order, and each is there once.
pub fn State.working_counters(self, now: Moment) -> List<Text> {
  claim result.strictly_sorted((a, b) => a < b)
  claim every name: Text { result.has(name) == @is_working(name, now) }

  @counters.all().keys().filter(name => not @is_stalled(name, now))
}

pub fn State.has_working_counter_for(self, errand: Str, now: Moment) -> Bool {
  claim result == any name: Text {
    @is_working(name, now) and @counters.row(name) is some(counter) and counter.errands.has(errand)
  }

  @working_counters(now).any(name => @counter(name).errands.has(errand))
}

// Save an errand this way, since its expected time decides which counters are stalled.
pub fn State.put_errand(edit self, slug: Str, take errand: Errand, now: Moment) {
  // A longer expected time doesn't bring a stalled counter back.
  claim every name: Text {
    if not (old self).is_working(name, now) { not @is_working(name, now) }
  }

  // Nor is a counter noted as stalled that wasn't.
  claim every call in @stalled_calls {
    (old self).is_long_overdue(call.counter, now) or (old self).had_stalled(call.counter)
  }

  @stalled_calls = @current_calls().filter(call => @is_stalled(call.counter, now))
  @errands.put(slug, errand)
}

fn State.current_calls(self) -> List<Call> {
  claim every number: Int {
    if @tickets.row(number)?.current_call() is some(call) { result.has(call) }
  }

  @tickets.all_by(it => it.at_counter).values().filter_map(ticket => ticket.current_call())
}
