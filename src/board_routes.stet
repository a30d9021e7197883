// The display in the waiting room. It's public, so it shows tickets only by number.
import json { Json }
import server/http { Anyone, Request }
import server/verbs { Verbs }
import ./forecast
import ./state { database }

pub fn add_routes(edit router: http.Router<Text>) { router.read("GET /board", show) }

data Called { number: Int, counter: Text }
data Waiting { number: Int, errand: Text, place: Int, estimated_wait_seconds: Int? }
Waiting is Json { writes_null = true }
data Board is Json { called: List<Called>, waiting: List<Waiting> }

fn show(_: Anyone, request: Request) -> Board {
  clock = Clock.now()
  database.read(request, state => Board {
    called: state.counters.all()
      .keys()
      .filter_map(counter => { Called { number: try state.number_at(counter), counter } }),
    waiting: forecast.prospects(state, state.time_at(clock)).map((number, prospect) => Waiting {
      number,
      errand: state.ticket(number).errand,
      place: prospect.place,
      estimated_wait_seconds: prospect.wait_seconds,
    }),
  })
}
