// The kiosk issues tickets, customers follow them, and a manager clears what's left.
import json { Json }
import server/http { Anyone, Request, Response }
import server/rate
import server/rules
import server/verbs { Verbs }
import ./kiosk
import ./names { Slug }
import ./queue
import ./roles { Kiosk, Manager }
import ./state { database, State }
import ./views { HeldTicket }

pub fn add_routes(edit router: http.Router<Text>) {
  router.write("POST /tickets", issue)
  router.write("POST /appointments/:id/check-in", check_in)
  router.read("GET /tickets/:id", show)
  router.write("DELETE /tickets/:id", leave)
  router.write("POST /queue/clear", clear)
}

data WalkIn is Json { errand: Slug, anyway: Bool = false }

fn issue(caller: Kiosk, request: Request, walk_in: WalkIn) -> Response {
  database.write(request, caller, (state, tx) => {
    http.json_of(201, print_walk_in(edit state, tx.new_id(), walk_in, tx.now))
  })
}

// A proof can't see into a handler's write, so the claims on a new ticket are on these two. It's
// just what a look-up gives, even by a clock that has been set back and is behind the store's time.
fn print_walk_in(edit state: State, id: Str, asked: WalkIn, now: Moment) -> HeldTicket {
  claim every clock: Moment {
    if succeeds
        and clock <= now <= clock + 1m
        and views.look_up(state, result.id, clock) returns shown {
      shown == result
    }
  }

  claim if succeeds { views.matches_stored(state, result) }
  claim if succeeds and not asked.anyway {
    kiosk.ends_before_closing(state, result.ticket.value.issued_at, result.estimated_wait_seconds)
  }

  (number, prospect) = kiosk.walk_in(edit state, id, asked.errand, now, asked.anyway)
  views.held_ticket(state, number, prospect)
}

fn print_check_in(edit state: State, booking_id: Str, id: Str, now: Moment) -> HeldTicket {
  claim every clock: Moment {
    if succeeds
        and clock <= now <= clock + 1m
        and views.look_up(state, result.id, clock) returns shown {
      shown == result
    }
  }

  claim if succeeds { views.matches_stored(state, result) }

  (number, prospect) = kiosk.check_in(edit state, booking_id, id, now)
  views.held_ticket(state, number, prospect)
}

fn check_in(caller: Kiosk, request: Request, id: Str) -> Response {
  database.write(request, caller, (state, tx) => {
    http.json_of(201, print_check_in(edit state, id, tx.new_id(), tx.now))
  })
}

fn show(_: Anyone, request: Request, id: Str) -> HeldTicket {
  clock = Clock.now()
  database.read(request, state => views.look_up(state, id, clock))
}

// Everyone on the center's wifi may share one address.
type Leavers {}
Leavers is http.Limit { rate = rate.Rate { name: "leavers", n: 600, per: 1m } }

fn leave(_: Anyone<Leavers>, request: Request, id: Str) -> Response {
  database.write(request, rules.no_caller(), (state, _) => {
    queue.leave(edit state, id)
    http.empty(204)
  })
}

data Cleared is Json { turned_away: Int }

fn clear(manager: Manager, request: Request) -> Response {
  database.write(request, manager, (state, _) => {
    http.json_of(200, Cleared { turned_away: queue.turn_away(edit state, _ => true) })
  })
}
