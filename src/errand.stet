// Something that customers come to do, and how long it has been taking.
import ./names { Label }

pub type Minutes = Int where 1 <= it <= 240
pub type ServiceSeconds = Int where 1 <= it <= 240 * 60

const remembered = 12

// A finish may be reported late, so a service only counts as this many times its usual length.
const max_stretch = 3

// `minutes` is the manager's guess at how long it takes. `recent` has the latest service times,
// oldest first. The guess counts as the first of them, so it fades as real ones come in.
pub data Errand { name: Label, minutes: Minutes, recent: List<ServiceSeconds> }
  where 1 <= @recent.size <= remembered

pub fn Errand.new(take name: Label, minutes: Minutes) -> Errand {
  Errand { name, minutes, recent: [minutes * 60] }
}

// A time that no service could take is a slip, such as a counter left overnight, and is ignored.
pub fn Errand.learn(edit self, took: Duration) {
  // A service is added as what it took, up to three times the larger of the guess and the expected
  // time. Only the oldest time is ever lost, and none is rewritten.
  spec most = 3 * max((old @minutes) * 60, (old self).expected_seconds())
  claim @recent
    == if 1 <= took.seconds() <= 4 * 60 * 60 {
      (old @recent).last_items(11) + [min(took.seconds(), most)]
    } else {
      old @recent
    }

  seconds = ServiceSeconds.of(took.seconds()) else return
  longest = max_stretch * max(@minutes * 60, @expected_seconds())
  @recent = @recent.last_items(remembered - 1) + [min(seconds, longest)]
}

// The mean of the recent times, without the shortest and the longest quarter, so that one odd
// customer doesn't move everyone's estimate.
pub fn Errand.expected_seconds(self) -> Int {
  claim 1 <= result <= 240 * 60

  times = @recent.sorted()
  quarter = times.size / 4
  middle = times[quarter..times.size - quarter]
  middle.sum() / middle.size
}
