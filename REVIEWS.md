# Reviews

## 2027-01-07, at 95462c9

**No bug found.**

### What was tried
On the built server:
- Odd names, zones, hours, dates, ticket numbers, periods and cursors, and years 0 and 9999. Paging
  through 1,000 bookings, nearly all at one time. Removing accounts of the same or a higher role.
- Three kiosks and six clerks issuing, calling, recalling, missing and leaving at once, with retries
  across six kills. None of 3,616 tickets was lost, doubled or called a third time, and the reports
  had the estimates that were printed.
- A journal cut in half and a second server on the same data, which are both refused. Data reached
  through a link, and data saved by the build at 6828146, which both work.
- Sixteen centers with about 1,000 in line, 2,000 bookings and 50 mixed counters. The slowest ticket
  took 0.15 s.

In scenes with a set clock: a night with work left undone, a day that's booked solid, a clock that
ran a week fast, and a token's 30 days.

Seen, but not counted as bugs:
- With the clock stopped between two milliseconds, and a booking exactly one service away, a ticket
  printed a wait of 0 and its look-up gave 1200. The look-up was 0.25 ms later than `issued_at`, and
  no real one can come that soon.
- An account has at most 20 sessions, so more logins can end a token before its 30 days.

### Known gaps that could hurt someone, for the owner to decide
README.md or NOTES.md names or implies each of these, and each was seen. The worst are first.

1. **A counter that nobody finished is counted on for good.** Counter 1 calls someone at 16:50, and
   its clerk goes home. At 09:00 the next day, with no other counter open, the kiosk prints a wait of
   60 seconds and doesn't say `no_counter`. Counter 2 then opens, and calls that 10-minute walk-in
   just before a booking at 09:02. Should a service that has run over by hours still count as ending
   in a minute?
2. **A due appointment can lose both calls in seconds.** After call, miss, call and miss, with no
   pause, it's a `no_show`, and checking in again gets `checked_in`. The clerk can't call a walk-in
   in between. A walk-in gets two minutes.
3. **A recall can use up a walk-in's two minutes.** Nothing shows that they're there, so a recall of
   the wrong number and a miss make them a `no_show` at once.
4. **Clearing the queue uses up bookings that are still to come.** Someone who has checked in half an
   hour early is turned away, and can't check in again.
5. **Where counters differ, a walk-in can make an appointment late.** Counter 1 handles passports
   (13 minutes), and counter 2 passports and visas. A passport is booked in 5 minutes, and a visa in
   6. Counter 1 calls a walk-in, and the visa is then expected at least 7 minutes late, though both
   could have been on time. A counter can also be held that could have been spared.
6. **Bookings can crowd out walk-ins.** One counter accepted 998 bookings for the same moment, and
   the next walk-in had no estimate. With a booking every 15 minutes, a 20-minute walk-in at 09:00 is
   told to wait until 16:55. A booking that's made later can push a printed wait past closing.
7. **Any clerk can end a customer's booking as if the customer had.** They can read its id, check it
   in, and give up the ticket by its id. It shows as `left`, and the holder gets `checked_in`.
8. **A stranger can crowd out the board.** On a full line, 900 connections asking for it got more
   503s than answers. The kiosk and the clerks were answered within 0.15 s.
9. **One clerk can fill the memory with bookings.** With a limit of 128 MB it took a minute and about
   87,000 of them, and further ones got 507. The next 200 tickets were still issued.
10. **A clock that jumps ahead past midnight turns away the whole line,** and putting it right brings
    nobody back.
11. **A recall is refused with the customer standing there** if an appointment is due, even when
    another counter is free for it. The ticket doesn't list `appointment_due` or `counter_needed`.
