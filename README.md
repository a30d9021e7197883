# Walk-in counter queue

An HTTP service for one service center. It blends walk-in customers with appointment holders, tells
clerks whom to call, and estimates waits by playing the queue forward.

A free counter calls a checked-in appointment that's due. If there's none, it calls the oldest
walk-in who, going by recent service times, will be done before an appointment needs that counter.
Failing that, it calls someone who is early for their appointment, if it's being kept for them or
they'll be done before anyone else's needs it. NOTES.md has the finer rules.

A walk-in who misses their call gets a second after two minutes. If they turn up sooner, a clerk can
recall them. However soon a second call comes, nobody is a no-show until two minutes after their
first miss.

A counter is *stalled* once its service has run more than an hour past the errand's expected time.
Until its finish or miss is reported, it doesn't count as open for estimates and places, for the
kiosk's `no_counter`, or for covering an appointment. It keeps its customer, and is worked as usual.

Once a manager sets the opening hours, the kiosk and the appointment book keep to them. Each
midnight then turns away those left waiting for a first call, and closes the free counters.

## Running it

    stet build
    ADMIN_NAME=admin ADMIN_PASSWORD='a long password' tmp/main

It listens on 127.0.0.1:8080 and keeps its data in data/. `HOST`, `PORT` and `DATA` change those.
The `ADMIN_` settings add the first account. In another shell:

    api() { curl -s "127.0.0.1:8080$2" -X "$1" -H "Authorization: Bearer $token" ${3:+--json "$3"}; echo; }
    token=$(curl -s 127.0.0.1:8080/login --json '{"name":"admin","password":"a long password"}' | sed 's/.*"token":"\([^"]*\)".*/\1/')

    api PUT /errands/passport '{"name":"Passport renewal","minutes":10}'
    api PUT /counters/1 '{"errands":["passport"]}'
    api POST /tickets '{"errand":"passport"}'    # number 1, with no wait
    api POST /tickets '{"errand":"passport"}'    # number 2, in place 2, with 600 seconds to wait
    api POST /counters/1/call
    api GET /board
    api POST /counters/1/finish '{"ticket":1}'
    api GET /reports/waits

### Replacing an admin

Each `ADMIN_NAME` is used only once. Starting with a name that's been used changes nothing, even with
a new `ADMIN_PASSWORD`, and doesn't bring back an admin who was removed. So if an admin has left, or
their password is lost or leaked:

1. Start the service with a new `ADMIN_NAME`, which no account has, and an `ADMIN_PASSWORD` for it.
2. Log in as that admin, and find the old one's `id` with `GET /accounts`.
3. Remove them with `DELETE /accounts/:id`. Their tokens and password stop working. Accounts that
   they added stay, so look through those too.

An admin can remove any admin who was there before them, and never a later one. But admins who were
added by a release that couldn't remove any are equals, so it takes a new name to remove one of them.

## Routes

The roles are `kiosk`, `clerk`, `manager` and `admin`, and each includes the ones before it.
Customers have no accounts. A ticket's `id` is their secret, which the kiosk can print as a link.

| Who | Route | Body, and what it does |
|-|-|-|
| anyone | `GET /errands`, `GET /healthz` | |
| anyone | `GET /hours` | The hours, `closes_at` (null while closed) and the next `opens_at`. 404 until they're set |
| anyone | `GET /board` | The numbers at the counters, and those waiting, in the expected order |
| holder | `GET /tickets/:id` | Its `status`, `counter`, `place` and `estimated_wait_seconds` |
| holder | `DELETE /tickets/:id` | Gives up a waiting ticket |
| anyone | `POST /login` | `{name, password}`. Gives a bearer `token`, which lasts 30 days |
| kiosk | `POST /logout`, `POST /password` | The second takes `{old_password, new_password}` |
| kiosk | `POST /tickets` | `{errand, anyway}`. Issues a walk-in's ticket. With hours, it may be refused as `closed`, or unless `anyway` is true, as `no_counter` or `unlikely_today` |
| kiosk | `POST /appointments/:id/check-in` | Issues an appointment's ticket |
| clerk | `POST /appointments` | `{errand, at, name}`. Gives the `id` to check in with, or is refused as `outside_hours` |
| clerk | `GET /appointments`, `DELETE /appointments/:id` | The list has `outside_hours` true for a booking to come that new hours have left outside |
| clerk | `PUT /counters/:counter` | `{errands}`. Opens it, or changes its errands |
| clerk | `GET /counters`, `DELETE /counters/:counter` | The list says whether each is `stalled` |
| clerk | `POST /counters/:counter/call` | Gives the `ticket` that's called, or null. `held_until` is set if people are waiting, but the counter is kept for an appointment |
| clerk | `POST /counters/:counter/recall` | `{ticket}`, which is its number. Gives a walk-in who is `missed_once` their second call now, even if other walk-ins are in line. Answers as a call does, or is refused as below |
| clerk | `POST /counters/:counter/finish`, `…/miss` | `{ticket}`, which is its number. If nothing else refuses it, a second miss within two minutes of the first gets 409 `too_soon`, which says how long is left and changes nothing |
| manager | `PUT /errands/:errand`, `DELETE /errands/:errand` | The first takes `{name, minutes}` |
| manager | `PUT /hours` | `{zone, week, dates}`, as below. Answers as the `GET` does, and counts those bookings in `bookings_outside` |
| manager | `POST /queue/clear` | Turns away those not yet called, as at closing time |
| manager | `GET /reports/waits` | Estimated against actual waits: overall, by kind and by errand |
| manager | `GET /reports/tickets` | The same for each ticket |
| manager | `GET /accounts`, `POST /accounts`, `DELETE /accounts/:id` | The second takes `{name, password, role}`. Only lower roles can be added. Those and earlier admins can be removed |

A recall that can't be made gets 409, with the first of these codes that fits:

| Code | Why |
|-|-|
| `counter_busy` | The counter has a customer |
| `not_missed` | The number isn't that of a walk-in who is `missed_once`. It may be unknown, or an appointment's |
| `wrong_errand` | The counter doesn't handle the ticket's errand |
| `appointment_due` | A checked-in appointment that the counter handles is due, and goes first |
| `counter_needed` | An appointment needs the counter before the walk-in would be done |

The hours are set whole. A weekday that's left out is closed. `dates` is optional and overrides the
week, with null for closed. Times run from 00:00 to 23:59.

    {"zone": "Europe/Berlin",
     "week": {"mon": {"open": "09:00", "close": "17:00"}},
     "dates": {"2027-03-08": null, "2027-03-06": {"open": "10:00", "close": "12:00"}}}

- The zones' rules are built into the program. If yours change, build it again with a newer Stet.
- Only the clerk who opened a counter, or a manager, can work it.
- A `status` is `waiting`, `called`, `missed_once`, `called_again`, `served`, `no_show`, `left` or
  `turned_away`. A `place` counts from 1 among the tickets for the same errand. An estimate is null
  if no open counter would reach the ticket within a day.
- Times are RFC 3339. The appointments and both reports take `?from=` and `?to=`. The two lists take
  `?limit=`, and `?cursor=` with the last page's `next`.
- An error is `{error, message}`. Send an `Idempotency-Key` header to make a write safe to retry.
- The limits are 100 errands of up to 240 minutes, 50 open counters, 400 `dates` and 1,000 bookings
  for each UTC day, however far ahead. Walk-ins are refused once 1,000 people are in line, and
  check-ins at 2,000. Tickets and past bookings, with their names, are kept for good, in memory as
  well as on disk.
- A service can run an hour over before its counter is stalled.
- A second miss is accepted from two minutes after the first. If the clock is set back, the clerk
  waits four minutes at most.
- A service counts as at most three times the larger of its errand's `minutes` and the time that was
  expected just before its finish.

## What's proved, and what isn't

These limits apply to all the proofs:
- They trust the store library to keep its rows. A change can still fail by a panic, or by running
  out of time or memory, and then none of it is saved.
- They go by expected times, and suppose that every open counter has its clerk unless it's stalled.
  Until then, a service that has run over is expected to end in a minute. So an appointment can
  still start late.
- Apart from the first list, they're about the functions that the routes and the clock call. That
  those get the right values, and that the routes send their answers, is only tested.

**Proved of every change that's saved,** whichever route makes it (src/state.stet):
- Walk-ins for an errand get their first calls in ticket order.
- A counter doesn't call a walk-in while someone whom it could serve has checked in, is in line, and
  is due for their appointment.
- A call is to an open counter that handles the errand, and a counter doesn't close on a customer.
- After a first missed call, a ticket can only be called again or given up. It's a no-show only after
  its second call, and never gets a third.
- It isn't a no-show until two minutes after its first miss, by the clock. That leaves out a ticket
  that an earlier release saved on its second call, and a clock that's set back to over two minutes
  before the miss. If the clock shows the second call before the miss, they run from the call.
- Being signed in doesn't let anyone give up a ticket. Having its id does, and whoever issued it or
  checked its booking in has seen that.
- No ticket is removed, no number is used twice, and a saved estimate is never rewritten.
- Bookings are deleted at most 10,000 at a time. That only canceled or lapsed ones go is only tested.
- No walk-in ticket is issued while we're closed, and no booking is made for a time when we're
  closed. Working out those times from the hours is only tested.

**Proved of the choice of whom to call** (src/dispatch.stet and `calls.call_next`). An *early holder*
has checked in before their appointment's time. A counter is *held* when it's kept idle though people
are waiting for it. An appointment *needs* a counter if no other is expected to be free for it on
time, when they're handed out as NOTES.md says (src/plan.stet).
- If any checked-in appointments that a counter handles are due, it calls the earliest.
- A waiting walk-in is called when a free counter for their errand asks, unless it calls a due
  appointment or an earlier walk-in, or an appointment needs it before they'd be done.
- Both of those hold for a second call too, from two minutes after a walk-in's miss, or from an
  appointment's time. No proof says that a clerk will ask, or that a gap will come.
- A counter only calls a walk-in if the other counters can cover all the appointments that it handles
  and that begin before the walk-in would be done. An appointment that it doesn't handle can still be
  made late, if its own counter has to cover for this one.
- The same goes for calling an early holder, with their own appointment left out. But if theirs is the
  first to need the counter, they can be called even though a later booking has no other counter.
- A counter is only held for an appointment that needs it, and only if nobody whom it could call would
  be done by then. It isn't held if the first early holder whom it could call would be done before
  anyone else's appointment needs it.
- Where counters handle different errands, one may be held that a cleverer arrangement would spare.
  That this never happens when they all handle the same errands is only tested.
- The choice is made from the stored line, bookings, counters and expected times (src/floor.stet).
  That it counts each ticket and booking exactly once is only tested.
- The counters that calls, recalls and estimates go by are just the open ones that aren't stalled.
  Saving an errand's new time (`State.put_errand`) brings no stalled one back. That finishes and
  managers' changes are saved that way, and that a report ends a stall, is only tested.
- However far the clock is set back, a walk-in who missed a call is ready for their second within
  four minutes, and no counter is expected to be busy for longer than its customer's whole service.

**Proved of a recall** (`calls.recall`):
- It's only made by a free counter that handles the errand, for a walk-in who is `missed_once`. It's
  their second call, and notes when they missed. It changes nothing else, including their saved wait.
- It isn't made while a due appointment that the counter handles is in line. As with any walk-in's
  call, the other counters have to be able to cover this one's appointments.
- A free counter's recall of such a walk-in is only refused for a due appointment, or one that needs
  the counter before they'd be done. The two minutes, other walk-ins and the hours don't stop it.
- A refused recall changes nothing. Which code it gets is only tested.

**Proved of a ticket** (src/kiosk.stet, src/queue.stet and src/ticket_routes.stet):
- A walk-in gets one only if the errand is offered, the line has room and we're open. They then
  always get one if no hours are set, if they ask for it `anyway`, or if an open counter that isn't
  stalled handles the errand and their wait ends before closing.
- With hours, unless they asked for it `anyway`, such a counter does handle it, and the wait that's
  printed on a walk-in's ticket ends before closing. That's no promise that they'll be called by
  then, since later bookings can go ahead of them.
- A booking's holder gets one just when the errand is offered, the line has room, they come in time
  and they haven't checked in already, whatever the hours.
- A new ticket says just what a look-up at its `issued_at` would, including its place and wait. That
  wait is the one that's saved for the reports.
- It takes a ticket's own id to give it up, and that's enough while it's in line.

**Proved of a miss** (`calls.miss`):
- It's refused just when the ticket isn't at the counter, or the clock is within two minutes of its
  first miss. A refusal changes nothing. Its code and message are only tested.

**Proved of an errand's times** (`Errand.learn`):
- A service is added as what it took, up to the limit of three times, unless it took under a second
  or over four hours. No earlier time is rewritten. Working out the expected time is only tested.

**Proved of the end of a day** (src/day_end.stet):
- It turns away just the tickets that are waiting for a first call and were issued before its
  midnight, except for appointments at or after it. So nobody loses a second call.
- It closes just the free counters that were opened before then. It changes no booking, and ticket
  numbers carry on.
- Setting the hours changes no ticket, counter or booking. It doesn't end a day, or stop one from
  ending whose midnight has just passed.
- Which midnight is due, and that the day is ended within a minute of it, is only tested.

**Checked at run time, before each change is saved:**
- No two tickets have the same id, or are at the same counter.
- Only its clerk or a manager changes or closes a counter, unless the end of its day closes it.
- There are at most 100 errands and 50 open counters.

**Only tested:**
- Estimates and places. On generated days, they come true to the second when everyone does as
  expected, and the board agrees with each new ticket.
- That estimates stay quick. On generated crowds, one takes at most two decisions for each customer
  and counter, and 500 more. A script runs the built server on the slowest days that we know.
- That a ticket's id, and a booking's id and name, stay private. Scenes are played twice, with
  different secrets, and other people's replies have to match. For ids, that compares the status and
  body on every route but those for accounts. Nothing compares how long a reply takes.
- Opening and closing times, which are compared with the clocks around each kind of change that the
  zones have in 2027. Also which refusal is given, that it changes nothing, which bookings are
  counted and marked as outside the hours, and that a day still ends after a crash or a fast clock.
- Who can remove an admin, on generated sequences of starts and removals, and on older data.
- Service times, actual waits and the reports, booking, finishing, clearing the queue, withdrawing an
  errand, who may use each route, clerks calling and recalling at the same time, and that a ticket
  outlasts a crash or a power loss.
