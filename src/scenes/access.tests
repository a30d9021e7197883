// Who may call each route, and a search for requests that break a rule. Both find new routes by
// themselves.
import server/access_test { Customer }
import server/request_search
import server/scenarios { anonymous, move_clock }
import ./steps {
  book, called, check_in, finish, hire, log_in, miss, offer, office_hours, open, take_ticket,
  with_server,
}

with scenarios

// The staff share one center, so this is a team of them, who have been at work for a while.
fn set_up_team(name: Str) -> Customer {
  admin = log_in("admin")
  manager = hire(admin, "{name}-manager", "manager")
  clerk = hire(manager, "{name}-clerk", "clerk")
  kiosk = hire(manager, "{name}-kiosk", "kiosk")
  _ = manager.put("/hours", office_hours(`{"2027-03-08":null,"2027-03-09":null}`))
  _ = offer(manager, name, 5)
  _ = offer(manager, "{name}-spare", 5)
  _ = open(clerk, name, [name])
  _ = open(clerk, "{name}-spare", [name])
  for _ in 0..4 { _ = take_ticket(kiosk, name) }
  _ = finish(clerk, name, called(clerk, name))
  _ = miss(clerk, name, called(clerk, name))
  _ = check_in(kiosk, book(clerk, name, 10m))
  _ = book(clerk, name, 20m)
  _ = called(clerk, name)

  for_everyone = "/login /logout /password /healthz /board /tickets/* /appointments/:id/check-in"
  Customer {
    people: [manager, clerk, kiosk],
    refused: [
      (kiosk, "/* except {for_everyone} /errands /hours"),
      (clerk, "/* except {for_everyone} /errands /hours /counters/* /appointments/*"),
      (kiosk, "PUT /hours"),
      (clerk, "PUT /hours"),
    ],
  }
}

test "each role is refused the routes that aren't for it" {
  set_time_limit(5m)
  access_test.run(with_server, set_up_team, [
    :shared("/*"),
    :shared_reply("GET /board"),
    :shared_reply("GET /errands"),
    :shared_reply("GET /hours"),
  ])
}

test "no sequence of requests breaks a rule" (seed: request_search.Seed) {
  set_time_limit(5m)
  request_search.run(with_server, seed, set_up_team)
}
