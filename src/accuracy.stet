// How estimates compared with actual waits.
import json { Json }
import ./ticket { Ticket }

const close_enough_seconds = 5 * 60

// Running totals over some tickets. One is compared if it had an estimate and has been called.
pub data Tally {
  tickets: Int = 0,
  compared: Int = 0,
  estimated: Int = 0,
  actual: Int = 0,
  absolute_error: Int = 0,
  close_enough: Int = 0,
}

pub fn Tally.add(edit self, ticket: Ticket) {
  @tickets += 1
  (some(estimated), some(actual)) = (ticket.estimated_seconds, ticket.waited_seconds) else return
  off_by = (actual - estimated).abs()
  @compared += 1
  @estimated += estimated
  @actual += actual
  @absolute_error += off_by
  if off_by <= close_enough_seconds { @close_enough += 1 }
}

// The means are over the compared tickets. A positive error means that people waited longer than
// they were told.
pub data Summary {
  tickets: Int,
  compared: Int,
  within_5_minutes: Int,
  mean_estimated_seconds: Int?,
  mean_actual_seconds: Int?,
  mean_error_seconds: Int?,
  mean_absolute_error_seconds: Int?,
}

pub Summary is Json { writes_null = true }

fn Tally.mean(self, total: Int) -> Int? { total.mul_div(1, @compared, :half_even) }

pub fn Tally.summary(self) -> Summary {
  Summary {
    tickets: @tickets,
    compared: @compared,
    within_5_minutes: @close_enough,
    mean_estimated_seconds: @mean(@estimated),
    mean_actual_seconds: @mean(@actual),
    mean_error_seconds: @mean(@actual - @estimated),
    mean_absolute_error_seconds: @mean(@absolute_error),
  }
}
