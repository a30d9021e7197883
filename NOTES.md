# Notes

## Open questions
- Should one of two admins who were both added before admins could be removed be able to remove the
  other? For now neither can, and one who is added by a new `ADMIN_NAME` can remove both. Only the
  clock shows which came first, so a guess could break rule 16.
- Should rule 17 or the clerk's four minutes give way when the clock is set back during a second call,
  to over two minutes before the first miss? Nothing then shows how long the holder has had, and a
  refusal saves nothing to count from. For now the miss is accepted.

## Rules that must always hold
1. Nobody who walked in after me for the same errand gets their first call before I get mine.
2. Once I've checked in and my time has come, no counter that could serve me calls a walk-in.
3. If I miss my call I get one more, and no more than one. Only I can give it up. A recall is that
   second call, so I never get a third.
4. I'm called to one counter, which handles my errand and has nobody else at it.
5. A walk-in isn't called if they're expected to keep the counter from an appointment that needs it.
6. The estimate that a manager sees is the one that I was given.
7. A ticket that I've been handed is never lost, and nobody else gets its number.
8. The place and wait on my new ticket are what I'd see if I looked it up that instant.
9. A counter isn't held while the first early holder whom it could call would be done before anyone
   else's appointment needs it.
10. Nobody but me, and the kiosk that printed it, is shown my ticket's id. My booking's id and name
    are shown only to clerks and those above them. Other people's replies don't depend on them.
11. No walk-in ticket is issued while we're closed, and no booking is made for a time when we're
    closed.
12. Unless I asked for it anyway, the wait printed on my walk-in ticket ends before closing.
13. The end of a day takes away nobody's second call, and nothing that belongs to the new day.
14. A refused recall changes nothing, and I'm still owed any call that I was owed.
15. Neither my wait nor my appointment relies on a stalled counter.
16. No admin can be removed by a manager, or by an admin who was there before them.
17. I'm never a no-show until two minutes after my first miss.

Until a manager sets the hours, we never close and no day ends.

## Other rules
- A walk-in who fits no gap keeps waiting. If a lone counter is booked every 15 minutes, a 20-minute
  errand waits until the bookings thin out, and its estimate says so.
- A due appointment goes ahead of every walk-in, for any errand, at each counter that handles its
  errand. Other counters carry on.
- Check-in runs from an hour before an appointment until 15 minutes after. Later than that, its
  holder needs a walk-in ticket. So does one whose ticket was given up or turned away, since a
  booking gives only one.
- A walk-in who misses a call has two minutes to come back, unless a clerk recalls them. They're then
  ahead of later tickets, at any counter that handles their errand.
- A recall goes ahead of other walk-ins, even earlier ones who are owed a second call, but rules 2
  and 5 hold for it as for any call. So it's refused while a due appointment that the counter handles
  is in line, even if another counter is free, and when an appointment needs the counter before the
  walk-in would be done (exactly then is in time).
- If the clock is set back between a first miss and the second call, to before that miss, rule 17's
  two minutes run from the call. A ticket whose second call was saved before there was such a rule
  is exempt from it.
- A booking isn't refused because others are at the same time, since nobody knows yet which counters
  will be open. Those who are due together are called in the order that they checked in.
- Someone who checks in early is called early by a counter that has no walk-in to take, if it's
  being kept for them or they fit its gap. If they miss that call, the second waits for their time.
  A due appointment's second call comes at once.
- Before a counter is held, it considers one person: of the early holders whom it could call now,
  the one with the earliest appointment, and on a tie the first to check in. It calls them if, with
  their own appointment left out, none needs the counter before they're expected to be done (exactly
  then is in time). Otherwise it's held until the first appointment that needs it with theirs
  counted in.
- An errand's expected time is the mean of its last 12 services, from call to finish, without the
  shortest and longest quarter. The manager's `minutes` counts as the first, and changing it forgets
  the rest. A service of under a second or over four hours is ignored. Any other is saved as at most
  the three times that README.md gives, and a time that's been saved is never cut down afterward.
- An appointment needs a counter if no other is expected to be free for it on time. That's found by
  handing appointments out in order of time, to the counters with the fewest errands first, and not
  by trying every arrangement. A service that has run over is expected to end in a minute, until its
  counter stalls.
- So where counters handle different errands, one can be held that could have been spared, and an
  early holder can get the only counter for a later booking. A counter is never held for an errand
  that it doesn't handle, though its walk-in can make such an appointment late. src/dispatch.tests
  ends with an example of each.
- A stalled counter stays stalled even if its errand is later expected to take longer. It still
  counts toward the 50, and keeps its errands from being withdrawn. The hour goes by the clock, so
  setting that back can end a stall.
- A booking keeps a counter whether or not its holder has checked in, but only until its time.
- An estimate supposes that the open counters stay open, just those that are stalled now stay
  stalled, everyone answers their call, nobody is recalled, and every booking's holder comes just on
  time. A clerk who is told to hold is supposed to ask again at that time, or when someone becomes
  due or is back for a second call. There's no estimate if all that wouldn't reach the ticket in 24
  hours.
- So that the kiosk stays prompt, an estimate supposes at most 400 asks that come early and end in a
  hold. After those, a held clerk only asks early for someone who is due or would be done in time.
- A look-up is always fresh, and plays the queue forward. With a full line and 50 counters, four
  cores answer about 175 a second. Past that, look-ups and the board get 503, and anyone who can
  reach the service can cause it. The kiosk and the clerks carry on.
- A booking can be any distance ahead, and is kept with its name however old it is. So one clerk's
  account could fill the server's memory and stop new tickets.
- If the clock is set back by up to a minute, estimates don't go back past the newest ticket's time.
  If it's set back to before a call, that service is expected to take its whole time from now. If
  it's set back to over two minutes before a walk-in's miss, they can be called again at once.
- Reports compare the estimate that was given at the kiosk with the time from then until the first
  call. So an appointment's wait includes the time that its holder came early.
- Clearing the queue turns away checked-in appointments too, but spares those who are owed a second
  call.
- Removing a clerk closes their free counters. A manager has to finish and close a busy one.
- An errand can't be withdrawn while a counter, an open ticket or a booking that can still be used
  has it. Withdrawing it deletes its lapsed bookings, and leaves its tickets in the reports.
- A forgotten password can't be reset. Someone of a higher role removes the account and adds it again.
  An admin is replaced under a new name.
- No admin can remove themselves, so the latest always stays.

### Hours, and the end of the day
- We're open from `open` until just before `close`. Each is the first moment of that day when the
  zone's clocks show it or later. So a time that the clocks skip is the moment that they jump, one
  that they repeat is the first of the two, and hours that are skipped whole aren't an opening.
- A weekday that's null is closed, like one that's left out.
- After `unknown_errand` and `queue_full`, a walk-in is refused with the first that fits of `closed`,
  `no_counter` and `unlikely_today`. `anyway` lifts the last two. A refusal uses no number.
- Check-in, calls, recalls and estimates ignore the hours, so clerks go on serving the line after
  closing.
- A booking for a time when we're closed gets `outside_hours`, if nothing else refuses it.
- Changing the hours cancels nothing. A booking is counted and marked as outside them until its time
  comes, even if its holder has checked in.
- At each midnight in the zone, open day or not, free counters close, and tickets that are waiting
  for a first call are turned away, unless their appointment is at or after that midnight. Busy
  counters, their customers and those owed a second call stay, and numbers go on rising.
- That happens within a minute of midnight, or of starting, and goes by the latest midnight if the
  service was stopped for several. It spares tickets issued and counters opened since then. Setting a
  counter's errands counts as opening it. Whether it's free is judged when the day is ended.
- Setting the hours never ends a day, even in a new zone, and doesn't call off an end that's due.
- If the clock is set back, days end at its midnights from then on, even one that has passed before.
  A ticket or a counter that a fast clock dated ahead is spared until a midnight after that date.
