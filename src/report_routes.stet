// Managers see how the estimates compared with the actual waits.
import format { Flat }
import json { Json }
import server/http { Request }
import server/verbs { Verbs }
import ./accuracy { Summary, Tally }
import ./paging { Period }
import ./roles { Manager }
import ./state { database }
import ./views { TicketView }

pub fn add_routes(edit router: http.Router<Text>) {
  router.read("GET /reports/waits", summarize)
  router.read("GET /reports/tickets", list)
}

data ErrandSummary { errand: Text, summary: Flat<Summary> }

data Waits is Json {
  all: Summary,
  walk_ins: Summary,
  appointments: Summary,
  errands: List<ErrandSummary>,
}

fn summarize(_: Manager, request: Request, period: Period) -> Waits {
  database.read(request, state => {
    var all = Tally {}, walk_ins = Tally {}, appointments = Tally {}, by_errand = Map<Text, Tally>()
    for row in state.tickets.all_by(it => it.issued_at).from(period.start()).before(period.end()) {
      ticket = row.value()
      all.add(ticket)
      if ticket.appointment is none { walk_ins.add(ticket) } else { appointments.add(ticket) }
      by_errand.get_or_insert(ticket.errand, Tally {}).add(ticket)
    }

    var errands =
      by_errand.map((errand, tally) => ErrandSummary { errand, summary: Flat(tally.summary()) })
    errands.sort_by(each => each.errand[..])
    Waits {
      all: all.summary(),
      walk_ins: walk_ins.summary(),
      appointments: appointments.summary(),
      errands,
    }
  })
}

data Compared { ticket: Flat<TicketView>, estimated_seconds: Int?, actual_seconds: Int? }
Compared is Json { writes_null = true }

data Tickets { tickets: List<Compared>, next: Text? }
Tickets is Json { writes_null = true }

fn list(_: Manager, request: Request, period: Period, wanted: paging.Wanted) -> Tickets {
  database.read(request, state => {
    rows = state.tickets.all_by(it => it.issued_at).from(period.start()).before(period.end())
    page = rows.page(wanted.cursor, wanted.limit, (number, ticket) => Compared {
      ticket: Flat(views.ticket(state, number)),
      estimated_seconds: ticket.estimated_seconds,
      actual_seconds: ticket.waited_seconds,
    })

    Tickets { tickets: page.items, next: page.next }
  })
}
