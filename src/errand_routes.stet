// Managers say which errands the center offers.
import json { Json }
import server/http { Anyone, Request, Response }
import server/verbs { Verbs }
import ./catalog
import ./errand { Errand, Minutes }
import ./names { Label, Slug }
import ./roles { Manager }
import ./state { database }

pub fn add_routes(edit router: http.Router<Text>) {
  router.read("GET /errands", list)
  router.write("PUT /errands/:errand", offer)
  router.write("DELETE /errands/:errand", withdraw)
}

data Offer is Json { name: Label, minutes: Minutes }
data ErrandView is Json { errand: Text, name: Text, minutes: Int, expected_seconds: Int }

fn view(slug: Str, errand: Errand) -> ErrandView {
  ErrandView {
    errand: slug,
    name: errand.name,
    minutes: errand.minutes,
    expected_seconds: errand.expected_seconds(),
  }
}

data Errands is Json { errands: List<ErrandView> }

fn list(_: Anyone, request: Request) -> Errands {
  database.read(request, state => {
    Errands { errands: state.errands.all().to_list().map(((slug, errand)) => view(slug, errand)) }
  })
}

fn offer(manager: Manager, request: Request, errand: Slug, offer: Offer) -> Response {
  database.write(request, manager, (state, tx) => {
    // A new guess says that the work has changed, so the old times no longer apply.
    offered = match state.errands.get(errand) {
      some(known) if known.minutes == offer.minutes => Errand { ..known, name: offer.name }
      else => Errand(offer.name, offer.minutes)
    }

    state.put_errand(errand, offered, tx.now)
    http.json_of(200, view(errand, offered))
  })
}

fn withdraw(manager: Manager, request: Request, errand: Slug) -> Response {
  // Lapsed bookings pile up without limit, and one change can only delete so many. So all but the
  // last batch go first, a change at a time. If the errand is in use, the first deletes nothing.
  while catalog.has_backlog(database.state(), errand) {
    database.change(manager, (state, tx) => catalog.delete_lapsed(edit state, errand, tx.now))
  }

  database.write(request, manager, (state, tx) => {
    catalog.withdraw_errand(edit state, errand, tx.now)
    http.empty(204)
  })
}
