# Walk-in counter queue

This is an HTTP service that runs the queue at one service center, such as a passport office. Some
customers walk in and take a numbered ticket from a kiosk, and others have booked an appointment.
The service tells each clerk whom to call next, and fits the walk-ins into the gaps before the
appointments. It gives every customer a place and an estimated wait, which it finds by playing the
queue forward. Managers can then see how those estimates compared with the actual waits.

## Running it

Build the service and start it. The two `ADMIN_` settings add the first account.

    stet build
    ADMIN_NAME=admin ADMIN_PASSWORD='a long password' tmp/main

It listens on 127.0.0.1:8080 and keeps its data in data/. You can change those with `HOST`, `PORT`
and `DATA`.

In another shell, log in, offer two errands and open a counter for both. The example needs curl 7.82
or later, and GNU `date`.

    api() { curl -s "127.0.0.1:8080$2" -X "$1" -H "Authorization: Bearer $token" ${3:+--json} ${3:+"$3"}; echo; }
    field() { sed "s/.*\"$1\":\"\([^\"]*\)\".*/\1/"; }
    token=$(curl -s 127.0.0.1:8080/login --json '{"name":"admin","password":"a long password"}' | field token)

    api PUT /errands/passport '{"name":"Passport renewal","minutes":10}'
    api PUT /errands/stamp '{"name":"Stamp a form","minutes":2}'
    api PUT /counters/1 '{"errands":["passport","stamp"]}'

Book an appointment for eight minutes from now, and let two people walk in. Number 1 wants a
passport, which wouldn't be done before the appointment, so they're told to wait about 18 minutes.
Number 2 only wants a stamp, which fits in the gap, so they have no wait.

    at=$(date -u -d '+8 minutes' +%FT%TZ)
    booking=$(api POST /appointments '{"errand":"passport","at":"'$at'","name":"Lee"}' | field id)
    api POST /tickets '{"errand":"passport"}'
    api POST /tickets '{"errand":"stamp"}'
    api GET /board

Now work the counter. It calls number 2, and is then held for the appointment.

    api POST /counters/1/call
    api POST /counters/1/finish '{"ticket":2}'
    api POST /counters/1/call

Lee checks in as number 3, and is called early, since the counter was being kept for them. Number 1
comes next, and the report compares everyone's estimate with their wait.

    api POST /appointments/$booking/check-in
    api POST /counters/1/call
    api POST /counters/1/finish '{"ticket":3}'
    api POST /counters/1/call
    api GET /reports/waits

## How the queue works

NOTES.md has the finer rules for each of these.

### Whom a counter calls

A free counter calls a checked-in appointment that's due, for any errand that it handles. If there's
none, it calls the oldest walk-in who, going by recent service times, will be done before an
appointment needs that counter. Failing that, it calls an *early holder*, who has checked in before
their time, if it's being kept for them or they'll be done before anyone else's appointment needs
it.

If people are waiting but none of them fits, the counter is *held*, and its clerk is told until
when. A clerk who is told to hold should keep asking, since someone who fits may come.

### Missed calls and recalls

Someone who misses a call gets exactly one more. A walk-in's second call comes after two minutes,
but if they turn up sooner, a clerk can recall them. However soon the second call comes, nobody is a
no-show until two minutes after their first miss. If nothing else refuses it, a miss that's reported
sooner gets 409 `too_soon`, which says how long is left and changes nothing.

A recall that can't be made gets 409, with the first of these codes that fits:

| Code | Why |
|-|-|
| `counter_busy` | The counter has a customer |
| `not_missed` | The number isn't that of a walk-in who is `missed_once`. It may be unknown, or an appointment's |
| `wrong_errand` | The counter doesn't handle the ticket's errand |
| `appointment_due` | A checked-in appointment that the counter handles is due, and goes first |
| `counter_needed` | An appointment needs the counter before the walk-in would be done |

### Services that run long

A counter is *stalled* once its service has run more than an hour past the errand's expected time.
Until its finish or miss is reported, it doesn't count as open for estimates and places, for the
kiosk's `no_counter`, or for covering an appointment. In every other way it's still open.

A finish may be reported late, so a service counts as at most three times the larger of its errand's
`minutes` and the time that was expected just before that finish.

### Opening hours

The center never closes until a manager sets its hours. They're set whole, with times from 00:00 to
23:59. A weekday that's left out or null is closed. `dates` is optional and overrides the week, with
null for closed.

    {"zone": "Europe/Berlin",
     "week": {"mon": {"open": "09:00", "close": "17:00"}},
     "dates": {"2027-03-08": null, "2027-03-06": {"open": "10:00", "close": "12:00"}}}

Outside the hours, a walk-in is refused as `closed`, and a booking for such a time as
`outside_hours`. Unless they ask for a ticket `anyway`, a walk-in is also refused as `no_counter` if
no open counter handles their errand, and as `unlikely_today` if their wait wouldn't end before
closing. A booking that's made later can still push that wait past closing.

Check-in, calls and estimates ignore the hours, so clerks go on serving the line after closing, and
new hours cancel no booking. Each midnight turns away those who are still waiting for a first call,
and closes the free counters.

The zones' rules are built into the program. If yours change, build it again with a newer Stet.

## Routes

The roles are `kiosk`, `clerk`, `manager` and `admin`, and each includes the ones before it.
Customers have no accounts. A ticket's `id` is their secret, which the kiosk can print as a link.

| Who | Route | Body, and what it does |
|-|-|-|
| anyone | `GET /errands`, `GET /healthz` | |
| anyone | `GET /hours` | The hours, `closes_at` (null while closed) and the next `opens_at`. 404 until they're set |
| anyone | `GET /board` | The numbers at the counters, and those waiting, in the expected order |
| holder | `GET /tickets/:id` | Its `status`, `counter`, `place` and `estimated_wait_seconds` |
| holder | `DELETE /tickets/:id` | Gives up a ticket that's in line. One address may try 600 give-ups a minute, and then gets 429 |
| anyone | `POST /login` | `{name, password}`. Gives a bearer `token`, which lasts 30 days |
| kiosk | `POST /logout` | Ends the token that it's sent with |
| kiosk | `POST /password` | `{old_password, new_password}`. Ends all of the caller's tokens, and answers with a new `token` |
| kiosk | `POST /tickets` | `{errand, anyway}`. Issues a walk-in's ticket. |
| kiosk | `POST /appointments/:id/check-in` | Issues an appointment's ticket |
| clerk | `POST /appointments` | `{errand, at, name}`. Gives the `id` to check in with |
| clerk | `GET /appointments`, `DELETE /appointments/:id` | The list has `outside_hours` true for a booking to come that new hours have left outside |
| clerk | `PUT /counters/:counter` | `{errands}`. Opens it, or changes its errands |
| clerk | `GET /counters`, `DELETE /counters/:counter` | The list says whether each is `stalled` |
| clerk | `POST /counters/:counter/call` | Gives the `ticket` that's called, or null. `held_until` is set if people are waiting, but the counter is kept for an appointment |
| clerk | `POST /counters/:counter/recall` | `{ticket}`, which is its number. Gives a walk-in their second call now, and answers as a call does |
| clerk | `POST /counters/:counter/finish`, `…/miss` | `{ticket}`, which is its number. Reports that they were served, or didn't come |
| manager | `PUT /errands/:errand`, `DELETE /errands/:errand` | The first takes `{name, minutes}` |
| manager | `PUT /hours` | `{zone, week, dates}`, as below. Answers as the `GET` does, and counts those bookings in `bookings_outside` |
| manager | `POST /queue/clear` | Turns away everyone who is waiting for a first call |
| manager | `GET /reports/waits` | Estimated against actual waits: overall, by kind and by errand |
| manager | `GET /reports/tickets` | The same for each ticket |
| manager | `GET /accounts`, `POST /accounts`, `DELETE /accounts/:id` | The second takes `{name, password, role}`. Only lower roles can be added. Those and earlier admins can be removed |

- Only the clerk who opened a counter, or a manager, can work it.
- A `status` is `waiting`, `called`, `missed_once`, `called_again`, `served`, `no_show`, `left` or
  `turned_away`. A `place` counts from 1 among the tickets for the same errand. An estimate is null
  if no open counter would reach the ticket within a day.
- Times are RFC 3339. The appointments and both reports take `?from=` and `?to=`. The two lists take
  a `?limit=` of up to 500, and `?cursor=` with the last page's `next`.
- An error is `{error, message}`. Send an `Idempotency-Key` header to make a write safe to retry.
- The limits are 100 errands of up to 240 minutes, 50 open counters, 400 `dates` and 1,000 bookings
  for each UTC day, however far ahead. Walk-ins are refused once 1,000 people are in line, and
  check-ins at 2,000. Tickets and past bookings, with their names, are kept for good, in memory as
  well as on disk.

### Replacing an admin

Each `ADMIN_NAME` is used only once. Starting with a name that's been used changes nothing, even
with a new `ADMIN_PASSWORD`, and doesn't bring back an admin who was removed. So if an admin has
left, or their password is lost or leaked:

1. Start the service with a new `ADMIN_NAME`, which no account has, and an `ADMIN_PASSWORD` for it.
2. Log in as that admin, and find the old one's `id` with `GET /accounts`.
3. Remove them with `DELETE /accounts/:id`. Their tokens and password stop working. Accounts that
   they added stay, so look through those too.

## What's proved, and what's only tested

`stet prove` proves the claims, and `stet test --scripts` runs the tests. The proofs trust the store
library to keep its rows, and a change can still fail, in which case none of it is saved. They go by
expected times, and suppose that every counter that isn't stalled has its clerk, so an appointment
can still start late. NOTES.md says when an appointment *needs* a counter.

**These are proved of every change that's saved,** whichever route makes it (src/state.stet):
- Walk-ins for an errand get their first calls in ticket order, and no counter calls a walk-in while
  a due appointment that it handles is in line.
- A call is to an open counter that handles the errand, and a counter doesn't close on a customer.
- After a first miss, a ticket can only be called again or given up, and it never gets a third call.
  It isn't a no-show until two minutes after that miss, apart from the exceptions in NOTES.md.
- No ticket is removed, no number is used twice, and a saved estimate is never rewritten. Being
  signed in doesn't let anyone give up a ticket.
- No walk-in ticket is issued while we're closed, and no booking is made for a time when we're
  closed.

**These are proved of the functions that the routes and the clock call:**
- A free counter calls the earliest due appointment that it handles. A walk-in who is ready for a
  call only waits for one of those, an earlier walk-in, or an appointment that needs the counter.
- A walk-in is only called or recalled if the other counters can cover this one's appointments until
  they're done. The same goes for an early holder, unless their own appointment is the first to need
  the counter.
- A counter is only held for an appointment that needs it, and only if nobody whom it could call
  would be done by then. No call or recall counts on a stalled counter.
- A free counter's recall of a walk-in who missed a call, for an errand that it handles, is only
  refused for an appointment. A refused recall or miss changes nothing.
- A new ticket shows the place and wait that a look-up would at that instant, and that wait is the
  one that's saved. With hours, a walk-in's wait ends before closing, unless they asked `anyway`.
- A ticket is only refused for the reasons given here and in NOTES.md, and it takes its own id to
  give it up.
- No service counts for more than the three times that's described above.
- The end of a day only turns away tickets from before its midnight that are waiting for a first
  call, and only closes free counters from before then. Setting the hours changes no ticket, counter
  or booking.

**These are checked on every change, as it's saved.** No two tickets share an id or a counter, only
its clerk, a manager or the end of its day changes a counter, and the limits on errands and counters
hold.

**Everything else is only tested.** That includes:
- Estimates and places come true, leave out stalled counters, and stay quick. On generated days
  they're right to the second when everyone does as expected (src/days/), and a script runs the
  slowest days that we know.
- The routes pass those functions the right values and send their answers, with the right refusals
  (src/scenes/). Each ticket and booking is counted exactly once in choosing a call.
- Opening times, midnights and expected times are worked out correctly, and a day ends on time.
- Ids and names stay private, though nothing compares how long replies take. Each role is kept to
  its own routes, and only a later admin can remove an admin.
- Bookings, finishes, clearing the queue, withdrawing an errand and the reports work as described,
  clerks can call at the same time, and a ticket outlasts a crash or a power loss.
