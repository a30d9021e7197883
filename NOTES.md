# Notes

## Rules that must always hold
1. Nobody who walked in after me for the same errand gets their first call before I get mine.
2. Once I've checked in and my time has come, no counter that could serve me calls a walk-in.
3. If I miss my call I get one more, and no more than one. Only I can give it up. A recall is that
   second call, and a recall that's refused changes nothing.
4. I'm never a no-show until two minutes after my first miss. The only exceptions are under "When
   the clock is wrong" and "Older data".
5. I'm called to one counter, which handles my errand and has nobody else at it.
6. A walk-in isn't called if they're expected to keep the counter from an appointment that needs it.
7. A counter isn't held while the first early holder whom it could call would be done before anyone
   else's appointment needs it.
8. Neither my wait nor my appointment relies on a stalled counter.
9. A ticket that I've been handed is never lost, and nobody else gets its number.
10. The place and wait on my new ticket are what I'd see if I looked it up that instant, and that
    wait is the estimate that a manager sees.
11. Nobody but me, and the kiosk that printed it, is shown my ticket's id. My booking's id and name
    are shown only to clerks and those above them. Other people's replies don't depend on them.
12. No walk-in ticket is issued while we're closed, and no booking is made for a time when we're
    closed.
13. Unless I asked for it anyway, the wait printed on my walk-in ticket ends before closing.
14. The end of a day takes away nobody's second call, and nothing that belongs to the new day.
15. No admin can be removed by themselves, by a manager, or by an admin who was there before them.

## Other rules

### Appointments
- A booking isn't refused because others are at the same time, since nobody knows yet which counters
  will be open. Those who are due together are called in the order that they checked in.
- Check-in runs from an hour before an appointment until 15 minutes after. A booking gives only one
  ticket, so a holder who is later than that, or whose ticket was given up or turned away, needs a
  walk-in ticket.
- A booking keeps a counter whether or not its holder has checked in, but only until its time. So a
  holder who is seconds late may have to wait for a walk-in's whole service.
- Any clerk can read a booking's id, check it in and give up its ticket, which then shows as `left`.

### Calls
- An appointment needs a counter if no other is expected to be free for it on time. That's found by
  handing appointments out in order of time, to the counters with the fewest errands first, and not
  by trying every arrangement. Someone who would be done exactly at that time is done in time.
- So where counters handle different errands, one can be held that could have been spared, and an
  early holder can get the only counter for a later booking. A counter is never held for an errand
  that it doesn't handle, though its walk-in can make such an appointment late. src/dispatch.tests
  ends with an example of each.
- A walk-in who fits no gap keeps waiting. If a lone counter is booked every 15 minutes, a 20-minute
  errand waits until the bookings thin out, and its estimate says so.
- Before a counter is held, it considers one person: of the early holders whom it could call now,
  the one with the earliest appointment, and on a tie the first to check in. It calls them if, with
  their own appointment left out, none needs the counter before they're expected to be done.
  Otherwise it's held until the first appointment that needs it with theirs counted in.

### Second calls
- Once a walk-in's two minutes are up, they're ahead of later tickets at any counter that handles
  their errand.
- An appointment's second call comes at its time, or at once if that has come. So someone who checks
  in early and steps out can lose their first call, and can't be called again before their time.
- A recall goes ahead of other walk-ins, even earlier ones who are owed a second call. But rules 2
  and 6 hold for it, so a due appointment stops it even if another counter is free.
- A second call never lapses. Someone who missed a call and went home stays in line and in
  everyone's estimates, even overnight, until a clerk calls them again and reports the miss.

### Expected times and estimates
- An errand's expected time is the mean of its last 12 services, from call to finish, without the
  shortest and longest quarter. A service of under a second or over four hours is ignored. The
  manager's `minutes` counts as the first, and only changing it to another number forgets the rest.
- A service that has run over is expected to end in a minute, until its counter stalls. A stall
  lasts even if the errand is later expected to take longer.
- An estimate supposes that the open counters stay open, just those that are stalled now stay
  stalled, everyone answers their call, nobody is recalled, and every booking's holder comes just on
  time. A clerk who is told to hold is supposed to ask again at that time, or when someone becomes
  due or is back for a second call.
- So that the kiosk stays prompt, an estimate supposes at most 400 asks that come early and end in a
  hold. After those, a held clerk only asks early for someone who is due or would be done in time.
- Reports compare the estimate that was given at the kiosk with the time from then until the first
  call. So an appointment's wait includes the time that its holder came early.

### Managing the center
- Clearing the queue turns away checked-in appointments too, even those whose time is still to come.
- An errand can't be withdrawn while a counter, an open ticket or a booking that can still be used
  has it. Withdrawing it deletes its lapsed bookings, and leaves its tickets in the reports.
- Removing a clerk closes their free counters. A manager has to finish and close a busy one.
- A forgotten password can't be reset. Someone of a higher role removes the account and adds it
  again.
- An account has at most 20 tokens, so more logins than that can end one before its 30 days.

### Hours, and the end of the day
- We're open from `open` until just before `close`. Each is the first moment of that day when the
  zone's clocks show it or later. So a time that the clocks skip is the moment that they jump, one
  that they repeat is the first of the two, and hours that are skipped whole aren't an opening.
- A walk-in is refused with the first that fits of `unknown_errand`, `queue_full`, `closed`,
  `no_counter` and `unlikely_today`, and a refusal uses no number. A booking only gets
  `outside_hours` if nothing else refuses it.
- A booking that new hours leave outside is counted and marked until its time comes, even if its
  holder has checked in.
- A day ends at each midnight in the zone, whether or not we were open. That happens within a minute
  of midnight, or of starting, and goes by the latest midnight if the service was stopped for
  several.
- It spares tickets issued and counters opened since that midnight, and appointments at or after it.
  Setting a counter's errands counts as opening it. Whether it's free is judged when the day is
  ended.
- Setting the hours never ends a day, even in a new zone, and doesn't call off an end that's due.

### When the clock is wrong
- If it's set back by up to a minute, estimates don't go back past the newest ticket's time.
- A service is timed by the clock, so setting that back can end a stall. If it's set back to before
  the call, the service is expected to take its whole time from now.
- If it's set back to over two minutes before a first miss, the wait for that person is over: a
  walk-in can be called again at once, and a second miss is accepted. So a clerk waits four minutes
  at most. But if the clock shows the second call itself before the first miss, rule 4's two minutes
  run from that call.
- Days end at the midnights that the clock shows, even one that has passed before. So a clock that
  jumps ahead past midnight turns away the line, and putting it right brings nobody back. A ticket
  or a counter that a fast clock dated ahead is spared until a midnight after that date.

### Older data
- Admins from before any could be removed are equals, so neither can remove the other. One who is
  added by a new `ADMIN_NAME` can remove both.
- Rule 4 doesn't cover a ticket whose second call was saved before there was such a rule.

### Under load
- A look-up is always fresh, and plays the queue forward. With a full line and 50 counters, four
  cores answer about 175 a second. Past that, look-ups and the board get 503, and anyone who can
  reach the service can cause it. The kiosk and the clerks carry on.
- Nothing limits the bookings in all, so one clerk's account could fill the server's memory. Once
  bookings or old tickets have filled it, new ones get 507, and `GET /reports/waits` may get 500
  unless it's given a shorter period.
