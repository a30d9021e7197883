# Walk-in counter queue

An HTTP service for one service center. It blends walk-in customers with appointment holders, tells
clerks whom to call, and estimates waits by playing the queue forward.

A free counter calls a checked-in appointment that's due. If there's none, it calls the oldest
walk-in who, going by recent service times, will be done before an appointment needs that counter.
Failing that, it calls someone who is early for their appointment, if it's being kept for them or
they'll be done before anyone else's needs it. NOTES.md has the finer rules.

## Running it

    stet build
    ADMIN_NAME=admin ADMIN_PASSWORD='a long password' tmp/main

It listens on 127.0.0.1:8080 and keeps its data in data/. `HOST`, `PORT` and `DATA` change those.
The `ADMIN_` settings add the first account. In another shell:

    api() { curl -s "127.0.0.1:8080$2" -X "$1" -H "Authorization: Bearer $token" ${3:+--json "$3"}; echo; }
    token=$(curl -s 127.0.0.1:8080/login --json '{"name":"admin","password":"a long password"}' | sed 's/.*"token":"\([^"]*\)".*/\1/')

    api PUT /errands/passport '{"name":"Passport renewal","minutes":10}'
    api PUT /counters/1 '{"errands":["passport"]}'
    api POST /tickets '{"errand":"passport"}'    # number 1, with no wait
    api POST /tickets '{"errand":"passport"}'    # number 2, in place 2, with 600 seconds to wait
    api POST /counters/1/call
    api GET /board
    api POST /counters/1/finish '{"ticket":1}'
    api GET /reports/waits

## Routes

The roles are `kiosk`, `clerk`, `manager` and `admin`, and each includes the ones before it.
Customers have no accounts. A ticket's `id` is their secret, which the kiosk can print as a link.

| Who | Route | Body, and what it does |
|-|-|-|
| anyone | `GET /errands`, `GET /healthz` | |
| anyone | `GET /board` | The numbers at the counters, and those waiting, in the expected order |
| holder | `GET /tickets/:id` | Its `status`, `counter`, `place` and `estimated_wait_seconds` |
| holder | `DELETE /tickets/:id` | Gives up a waiting ticket |
| anyone | `POST /login` | `{name, password}`. Gives a bearer `token`, which lasts 30 days |
| kiosk | `POST /logout`, `POST /password` | The second takes `{old_password, new_password}` |
| kiosk | `POST /tickets` | `{errand}`. Issues a walk-in's ticket |
| kiosk | `POST /appointments/:id/check-in` | Issues an appointment's ticket |
| clerk | `POST /appointments` | `{errand, at, name}`. Gives the `id` to check in with |
| clerk | `GET /appointments`, `DELETE /appointments/:id` | |
| clerk | `PUT /counters/:counter` | `{errands}`. Opens it, or changes its errands |
| clerk | `GET /counters`, `DELETE /counters/:counter` | |
| clerk | `POST /counters/:counter/call` | Gives the `ticket` that's called, or null. `held_until` is set if people are waiting, but the counter is kept for an appointment |
| clerk | `POST /counters/:counter/finish`, `…/miss` | `{ticket}`, which is its number |
| manager | `PUT /errands/:errand`, `DELETE /errands/:errand` | The first takes `{name, minutes}` |
| manager | `POST /queue/clear` | Turns away those not yet called, as at closing time |
| manager | `GET /reports/waits` | Estimated against actual waits: overall, by kind and by errand |
| manager | `GET /reports/tickets` | The same for each ticket |
| manager | `GET /accounts`, `POST /accounts`, `DELETE /accounts/:id` | The second takes `{name, password, role}`. Only lower roles can be added or removed |

- Only the clerk who opened a counter, or a manager, can work it.
- A `status` is `waiting`, `called`, `missed_once`, `called_again`, `served`, `no_show`, `left` or
  `turned_away`. A `place` counts from 1 among the tickets for the same errand. An estimate is null
  if no open counter would reach the ticket within a day.
- Times are RFC 3339. The appointments and both reports take `?from=` and `?to=`. The two lists take
  `?limit=`, and `?cursor=` with the last page's `next`.
- An error is `{error, message}`. Send an `Idempotency-Key` header to make a write safe to retry.
- The limits are 100 errands of up to 240 minutes, 50 open counters and 1,000 bookings for each UTC
  day. Walk-ins are refused once 1,000 people are in line, and check-ins at 2,000. Tickets and past
  bookings, with their names, are kept for good, in memory as well as on disk.

## What's proved, and what isn't

**Proved of the choice of whom to call,** given the line, the counters and the expected times:
- A walk-in isn't called ahead of an earlier one for the same errand who could be called instead.
- If a due appointment can be called at this counter, one is, and it's the earliest.
- A counter only gets errands that it handles. It's only left idle, with someone to call, for an
  appointment that it handles, and when none of them would be done by then.
- If a walk-in would run into an appointment that the counter handles, another counter for it is
  expected to be free by then. That there are enough of them for several appointments is only tested.
- The same goes for someone who is called early, and any appointment that's earlier than theirs.
- A counter isn't held if the first early holder whom it could call would be done before anyone
  else's appointment needs it. Finding the appointment that needs it is only tested, against a plain
  model.

**Proved of every change that's saved,** taking the store library's word for how it keeps rows:
- After a first missed call, a ticket can only be called again or given up. It's a no-show only after
  its second call, and never gets a third. That the second call does come is only tested.
- No ticket is removed, no number is used twice, and a saved estimate is never rewritten.

**Checked on every call before it's saved:** ticket order, due appointments first, the right errand,
and one customer at a counter. These use the stored rows, so they also cover reading the line from
the store, which is otherwise only tested.

**Only tested:** estimates and places (on generated days, they come true to the second when everyone
does as expected), that a new ticket says what a look-up or the board would, service times, the
reports, check-in, who may use each route, clerks calling at the same time, and that a ticket
outlasts a crash or a power loss.
