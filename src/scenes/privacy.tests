// Each test plays one scene in two worlds that differ in a secret, and has outsiders try every
// route.
import server/scenarios {
  Reply, TestClient, anonymous, checkpoint, fill_in_path, main_host, served_routes, start,
}
import server/two_worlds
import ./steps {
  Center, book, book_at, called, check_in, finish, from_now, miss, office_hours, open,
  set_up_center, take_ticket, with_server,
}

with scenarios

// Has someone at a counter, someone who has missed a call, someone waiting and a booking.
fn busy_center() -> Center {
  center = set_up_center()
  _ = open(center.ann, "1", ["passport", "stamp"])
  for errand in ["stamp", "stamp", "passport"] { _ = take_ticket(center.kiosk, errand) }
  _ = miss(center.ann, "1", called(center.ann, "1"))
  _ = called(center.ann, "1")
  _ = book(center.ann, "stamp", 9m)
  center
}

test "only clerks can tell whose name a booking is in" {
  is_checked_in = each(false, true)
  two_worlds.run(with_server, worlds => {
    center = busy_center()
    at = from_now(5m)
    booked = worlds.secretly_either(
      owner: center.ann,
      outsiders: [center.kiosk, anonymous()],
      () => book_at(center.ann, "passport", at, name: "Ada"),
      () => book_at(center.ann, "passport", at, name: "Zoe Okafor"),
    )

    if is_checked_in { expect check_in(center.kiosk, booked).status() == 201 }
  })
}

// `two_worlds` can't vary an id, and its outsiders would present the real one. So the next test
// makes its own two worlds. They're two empty stores under a stopped clock, which draw different
// ids.
data World { ids: List<Text>, seen: List<Text> }

// A caller, and the ids that they may know. Each is replaced in their replies by its position here.
data Viewer { name: Text, client: TestClient, known: List<Text> }

fn Viewer.sees(self, request: Str, reply: Reply) -> Text {
  var body = copy reply.body
  for i, id in @known { body = body.replace(id, "<{i}>") }
  if reply.status() == 201 { body = body.replace(reply.text_at("id"), "<new>") }
  "{@name} {request}: {reply.status()} {body}"
}

// Ids that someone might try if they had seen most of this one.
fn near_misses(id: Str) -> List<Text> { [id[..id.size - 1], id[1..], "{id}0", id[..14]] }

const words: List<Text> = ["1", "2", "stamp"]

const bodies = [
  "",
  `{"errand":"stamp"}`,
  `{"errands":["stamp"]}`,
  `{"ticket":2}`,
  `{"ticket":3}`,
  `{"zone":"UTC","week":{}}`,
]

const account_routes = ["/login", "/logout", "/password", "/accounts", "/accounts/:id"]

// Tries every route but those for accounts, with each id or word in its path, and with each body.
fn Viewer.try_routes(self, ids: [Text]) -> List<Text> {
  var seen = List<Text>()
  for method in ["GET", "POST", "PUT", "DELETE"] {
    for (served, pattern) in served_routes() {
      if served != method or account_routes.has(pattern) { continue }
      values = if pattern.contains(":id") { ids } else { words[..] }
      for i, path in fill_in_path(pattern, values) {
        for body in if method is "POST" | "PUT" { bodies[..] } else { bodies[..1] } {
          seen.push(@sees("{method} {pattern} #{i} {body}", @client.call(method, path, body)))
        }
      }
    }
  }

  seen
}

fn play_world(folder: Str) -> World {
  start(["DATA={folder}"])
  center = set_up_center()
  since = checkpoint()

  expect center.manager.put("/hours", office_hours()).status() == 200
  clerk = open(center.ann, "1", ["passport", "stamp"]).text_at("clerk")
  manager = open(center.manager, "2", ["stamp"]).text_at("clerk")
  at = from_now(5m)
  booked = ["passport", "stamp", "passport"].map(errand => book_at(center.ann, errand, at))
  walk_ins =
    ["stamp", "stamp", "stamp", "passport"].map(errand => take_ticket(center.kiosk, errand))
  early = check_in(center.kiosk, booked[2])
  _ = finish(center.ann, "1", called(center.ann, "1"))
  _ = miss(center.ann, "1", called(center.ann, "1"))
  _ = called(center.ann, "1")

  tickets = (walk_ins.list() + [early]).map(ticket => ticket.text_at("id"))
  bookings = booked.list().map(booking => booking.text_at("id"))
  viewers = [
    Viewer { name: "a stranger", client: anonymous(), known: [] },
    Viewer { name: "a walk-in", client: anonymous(), known: [tickets[3]] },
    Viewer { name: "a holder", client: anonymous(), known: [tickets[4], bookings[2]] },
    Viewer { name: "the kiosk", client: center.kiosk, known: [bookings[2]] },
    Viewer { name: "a clerk", client: center.ann, known: bookings + [clerk, manager] },
    Viewer { name: "a manager", client: center.manager, known: bookings + [clerk, manager] },
  ]

  var seen = [viewers[2].sees("checks in", early)].list()
  guesses = words + near_misses(tickets[1]) + near_misses(bookings[0])
  for viewer in viewers { seen += viewer.try_routes(guesses + viewer.known) }

  // Nor does a secret reach the log.
  for secret in tickets + bookings + ["Lee"] { expect since.places_reached(secret).is_empty() }
  World { ids: tickets + bookings, seen }
}

test "nobody's replies depend on the id of a ticket or a booking that isn't theirs to know" {
  with_server(() => {
    main_host().set_clock_speed(0)
    (first, second) = (play_world("data/first"), play_world("data/second"))
    expect not first.ids.any(id => second.ids.has(id))
    expect first.seen.size == second.seen.size
    for i, line in first.seen { expect line == second.seen[i] }
  })
}
