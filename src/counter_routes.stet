// Clerks open counters, call customers and report on them.
import error
import json { Json }
import server/http { Request, Response }
import server/saved_state { Tx }
import server/verbs { Verbs }
import ./calls
import ./counters
import ./names { Slug }
import ./roles { Clerk }
import ./state { Counter, database, State }
import ./views { TicketView }

pub fn add_routes(edit router: http.Router<Text>) {
  router.read("GET /counters", list)
  router.write("PUT /counters/:counter", open)
  router.write("DELETE /counters/:counter", close)
  router.write("POST /counters/:counter/call", call)
  router.write("POST /counters/:counter/recall", recall)
  router.write("POST /counters/:counter/finish", finish)
  router.write("POST /counters/:counter/miss", miss)
}

// Fails unless the counter is open, and the change is made by someone who may work it.
fn require_own(state: State, tx: Tx, counter: Str) {
  if not roles.may_work(tx, error.found(state.counters.get(counter)).clerk) {
    fail error.forbidden("Another clerk has that counter.", code: "not_your_counter")
  }
}

data CounterView {
  counter: Text,
  clerk: Text,
  errands: List<Text>,
  ticket: TicketView?,
  stalled: Bool,
}

CounterView is Json { writes_null = true }

fn view(state: State, name: Str, now: Moment) -> CounterView {
  counter = state.counter(name)
  ticket = state.number_at(name).map(number => views.ticket(state, number))
  stalled = state.is_stalled(name, now)
  CounterView { counter: name, clerk: counter.clerk, errands: counter.errands, ticket, stalled }
}

data Counters is Json { counters: List<CounterView> }

fn list(_: Clerk, request: Request) -> Counters {
  clock = Clock.now()
  database.read(request, state => {
    now = state.time_at(clock)
    Counters { counters: state.counters.all().keys().map(name => view(state, name, now)) }
  })
}

type ErrandSlugs = List<Slug> where 1 <= it.size <= 100
data CounterSetup is Json { errands: ErrandSlugs }

// Opens a counter, or changes the errands of one that's open, which stays its clerk's.
fn open(clerk: Clerk, request: Request, counter: Slug, setup: CounterSetup) -> Response {
  database.write(request, clerk.caller, (state, tx) => {
    if state.counters.has(counter) { require_own(state, tx, counter) }
    owner = state.counters.get(counter)?.clerk else tx.user_id
    errands = Set.of(setup.errands.map<Text>(errand => errand)).keys()
    counters.open(edit state, counter, Counter { clerk: owner, errands, opened_at: tx.now })
    http.json_of(200, view(state, counter, tx.now))
  })
}

fn close(clerk: Clerk, request: Request, counter: Slug) -> Response {
  database.write(request, clerk.caller, (state, tx) => {
    require_own(state, tx, counter)
    counters.close(edit state, counter)
    http.empty(204)
  })
}

data Answer { ticket: TicketView? = none, held_until: Moment? = none }
Answer is Json { writes_null = true }

fn call(clerk: Clerk, request: Request, counter: Slug) -> Response {
  database.write(request, clerk.caller, (state, tx) => {
    require_own(state, tx, counter)
    answer = match calls.call_next(edit state, counter, tx.now) {
      :called(number) => Answer { ticket: views.ticket(state, number) }
      :held(until) => Answer { held_until: until }
      :nobody => Answer {}
    }

    http.json_of(200, answer)
  })
}

// The body of a recall, a finish or a miss. `ticket` is its number.
data NamedTicket is Json { ticket: Int }

fn recall(clerk: Clerk, request: Request, counter: Slug, named: NamedTicket) -> Response {
  database.write(request, clerk.caller, (state, tx) => {
    require_own(state, tx, counter)
    calls.recall(edit state, counter, named.ticket, tx.now)
    http.json_of(200, Answer { ticket: views.ticket(state, named.ticket) })
  })
}

fn finish(clerk: Clerk, request: Request, counter: Slug, named: NamedTicket) -> Response {
  database.write(request, clerk.caller, (state, tx) => {
    require_own(state, tx, counter)
    calls.finish(edit state, counter, named.ticket, tx.now)
    http.json_of(200, views.ticket(state, named.ticket))
  })
}

fn miss(clerk: Clerk, request: Request, counter: Slug, named: NamedTicket) -> Response {
  database.write(request, clerk.caller, (state, tx) => {
    require_own(state, tx, counter)
    calls.miss(edit state, counter, named.ticket, tx.now)
    http.json_of(200, views.ticket(state, named.ticket))
  })
}
