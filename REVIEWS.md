# Reviews

Known gaps 1, 2, 3, 12 and 13 below have since been closed. README.md has the rules as they are now.

## 2027-01-07, at 95462c9

**No bug found.**

### What was tried
On the built server:
- Odd names, zones, hours, dates, ticket numbers, periods and cursors, and years 0 and 9999. Paging
  through 1,000 bookings, nearly all at one time. Removing accounts of the same or a higher role.
- Three kiosks and six clerks issuing, calling, recalling, missing and leaving at once, with retries
  across six kills. None of 3,616 tickets was lost, doubled or called a third time, and the reports
  had the estimates that were printed.
- A journal cut in half and a second server on the same data, which are both refused. Data reached
  through a link, and data saved by the build at 6828146, which both work.
- Sixteen centers with about 1,000 in line, 2,000 bookings and 50 mixed counters. The slowest ticket
  took 0.15 s.

In scenes with a set clock: a night with work left undone, a day that's booked solid, a clock that
ran a week fast, and a token's 30 days.

Seen, but not counted as bugs:
- With the clock stopped between two milliseconds, and a booking exactly one service away, a ticket
  printed a wait of 0 and its look-up gave 1200. The look-up was 0.25 ms later than `issued_at`, and
  no real one can come that soon.
- An account has at most 20 sessions, so more logins can end a token before its 30 days.

### Known gaps that could hurt someone, for the owner to decide
README.md or NOTES.md names or implies each of these, and each was seen. The worst are first.

1. **A counter that nobody finished is counted on for good.** Counter 1 calls someone at 16:50, and
   its clerk goes home. At 09:00 the next day, with no other counter open, the kiosk prints a wait of
   60 seconds and doesn't say `no_counter`. Counter 2 then opens, and calls that 10-minute walk-in
   just before a booking at 09:02. Should a service that has run over by hours still count as ending
   in a minute?
2. **A due appointment can lose both calls in seconds.** After call, miss, call and miss, with no
   pause, it's a `no_show`, and checking in again gets `checked_in`. The clerk can't call a walk-in
   in between. A walk-in gets two minutes.
3. **A recall can use up a walk-in's two minutes.** Nothing shows that they're there, so a recall of
   the wrong number and a miss make them a `no_show` at once.
4. **Clearing the queue uses up bookings that are still to come.** Someone who has checked in half an
   hour early is turned away, and can't check in again.
5. **Where counters differ, a walk-in can make an appointment late.** Counter 1 handles passports
   (13 minutes), and counter 2 passports and visas. A passport is booked in 5 minutes, and a visa in
   6. Counter 1 calls a walk-in, and the visa is then expected at least 7 minutes late, though both
   could have been on time. A counter can also be held that could have been spared.
6. **Bookings can crowd out walk-ins.** One counter accepted 998 bookings for the same moment, and
   the next walk-in had no estimate. With a booking every 15 minutes, a 20-minute walk-in at 09:00 is
   told to wait until 16:55. A booking that's made later can push a printed wait past closing.
7. **Any clerk can end a customer's booking as if the customer had.** They can read its id, check it
   in, and give up the ticket by its id. It shows as `left`, and the holder gets `checked_in`.
8. **A stranger can crowd out the board.** On a full line, 900 connections asking for it got more
   503s than answers. The kiosk and the clerks were answered within 0.15 s.
9. **One clerk can fill the memory with bookings.** With a limit of 128 MB it took a minute and about
   87,000 of them, and further ones got 507. The next 200 tickets were still issued.
10. **A clock that jumps ahead past midnight turns away the whole line,** and putting it right brings
    nobody back.
11. **A recall is refused with the customer standing there** if an appointment is due, even when
    another counter is free for it. The ticket doesn't list `appointment_due` or `counter_needed`.

## 2027-01-07, at a998383

**No bug found.** This review looked where the one above didn't.

### What was tried
On the built server:
- 900 random centers, with up to 12 mixed counters and bookings at odd milliseconds, against a
  separate model of NOTES.md. All 12,822 answers to a call agreed, and so did 8,036 new tickets'
  places and waits, to within a second.
- Opening times and bookings at each edge of the hours in 598 zones, around the clock changes of
  2028, 2040, 2100 and 9998, against Python's zoneinfo. 585 agreed. The other 13, in Canada, Morocco,
  Western Sahara and Moldova, seem to differ because the program has newer rules (2026f, and not
  2025b). There was no copy of those to check against.
- Every write but a login sent twice under one `Idempotency-Key`, and the queue's writes again after
  a kill and a clean stop. A ticket's key was also sent from a new session and from another account.
  Nothing was done twice.
- A million tickets: a restart took 2 s, and the whole report 0.5 s, or 1.5 s under a flood on the
  board. Four more crowded days that were built to slow the forecast: the slowest reply took 0.16 s.
- Bookings a fraction of a millisecond apart and on a leap second, paged across restarts. A list of
  252 accounts. No ticket's id was in the log.

In scenes with a set clock: gaps 13 to 17 below.

Seen, but not counted as bugs:
- `POST /password` ends the caller's token and answers with a new one, so a retry gets 401. README.md
  doesn't say so.
- With 731,000 tickets filling a limit of 128 MB, new ones got 507 under load, and the whole of
  `GET /reports/waits` got 500 `over_cpu`, even after a restart. A shorter period worked, and so did
  160 MB.

### More known gaps, for the owner to decide
README.md or NOTES.md names or implies each of these, and each was seen. The worst are first.

12. **An admin can't be removed, or have a leaked password replaced by anyone else.** Starting with a
    new `ADMIN_PASSWORD` silently leaves the old one working. A new `ADMIN_NAME` adds a second admin,
    but removing the first gets 403 `outranked`. So an admin who has left keeps full access.
13. **One late finish can make the kiosk refuse people.** The first passport (10 minutes) is called
    at 09:00, and only reported finished at 12:00. A passport is then expected to take 95 minutes,
    and the fifth walk-in at noon gets `unlikely_today`, with five hours to go. Nothing is trimmed
    until there are four times. Saving the errand again with 10 minutes doesn't reset it.
14. **A holder who is five seconds late can wait four hours.** A lone counter is held from 09:00 for a
    booking at 10:00. At 10:00 it calls a 240-minute walk-in, and the holder who checks in at
    10:00:05 is told 14,395 seconds. Check-in allows 15 minutes, but the counter allows none.
15. **A missed call never lapses.** Two walk-ins for a 240-minute errand miss a call at 16:58 and go
    home. A week later they're still in line, so the first walk-in at 09:00 gets `unlikely_today`,
    and the errand can't be withdrawn. Clearing the queue spares them, so a clerk has to call and
    miss each one.
16. **Checking in early can cost a call.** Someone checks in at 09:00 for 10:00, steps out, and is
    called at once. Back at 09:01, they can't be called or recalled, though the counter is idle. One
    miss at 10:00 then makes them a `no_show`.
17. **A new ticket's wait supposes that a held clerk asks again at once.** At 09:00 the only counter
    is told `held_until` 09:09. A 2-minute walk-in then comes, and is told a wait of 0. A clerk who
    waits until 09:09 won't call them, and README.md doesn't tell clerks to keep asking.
