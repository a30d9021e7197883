// Draws the steps of a day. Each of these makes for a kind of day that plain lists of generated
// steps seldom reach.
import random
import ./model { Job, Step, Window }

// The plain lists, kept short enough to be quick.
pub type Steps = List<Step> where it.size <= 60

// Several counters, bookings and misses going at once.
pub fn busy_steps(seed: u32) -> List<Step> {
  var rng = random.new(seed), steps = List<Step>()
  for _ in 0..rng.below(100) {
    (job, other, window) = (Job.all[rng.below(3)], Job.all[rng.below(3)], Window.all[rng.below(3)])
    steps.push(match rng.below(12) {
      0 | 1 => :walk_in(job)
      2 | 3 => :book(job, rng.below(21))
      4 => :check_in(rng.below(4))
      5 => :open(window, job, other)
      6..=8 => :call(window)
      9 => :miss(window)
      else => :pass(rng.below(4))
    })
  }

  steps
}

// Bunched bookings, some of whose holders come early, so that free counters are being kept.
pub fn rush_steps(seed: u32) -> List<Step> {
  var rng = random.new(seed), steps = List<Step>()
  steps.push(:open(:c, Job.all[rng.below(3)], :long))
  for _ in 0..2 + rng.below(5) {
    steps.push(:book([Job.medium, :long, :long][rng.below(3)], 1 + rng.below(14)))
  }

  for _ in 0..1 + rng.below(3) { steps.push(:check_in(rng.below(4))) }
  for _ in 0..rng.below(3) { steps.push(:walk_in(Job.all[rng.below(3)])) }
  for _ in 0..rng.below(6) {
    window = Window.all[rng.below(3)]
    steps.push(if rng.below(4) == 0 { :miss(window) } else { :call(window) })
  }

  steps
}

// Walk-ins who have missed a call, and clerks who try to recall them as appointments come up.
pub fn recall_steps(seed: u32) -> List<Step> {
  var rng = random.new(seed), steps = List<Step>()
  steps.push(:open(:c, Job.all[rng.below(3)], :long))
  for _ in 0..4 { steps.push(:walk_in(Job.all[rng.below(3)])) }
  for window in Window.all { steps.extend([:call(window), :miss(window)]) }
  for _ in 0..rng.below(30) {
    window = Window.all[rng.below(3)]
    steps.push(match rng.below(10) {
      0..=2 => :book(Job.all[rng.below(3)], rng.below(15))
      3 => :check_in(rng.below(2))
      4 => :pass(rng.below(4))
      5 => :miss(window)
      else => :recall(window, rng.below(4))
    })
  }

  steps
}

// Clerks who forget their customers. It ends around the time that their counters stall.
pub fn forgetful_steps(seed: u32) -> List<Step> {
  var rng = random.new(seed), steps = List<Step>()
  steps.push(:open(:c, Job.all[rng.below(3)], :long))
  for _ in 0..4 { steps.push(:walk_in(Job.all[rng.below(3)])) }
  for window in Window.all {
    if rng.below(2) == 0 { steps.extend([:call(window), :forget(window)]) }
  }

  steps.push(:pass_an_hour)
  for _ in 0..rng.below(10) { steps.push(:pass(rng.below(4))) }
  steps
}
