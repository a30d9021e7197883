// The query strings that lists and reports share.
import time
import server/http

// From `from`, and up to but not including `to`. An end that's left out is open.
pub data Period is http.Query { from: Moment? = none, to: Moment? = none }

pub fn Period.start(self) -> Moment { @from else Moment.from_ms(time.min_millis) }
pub fn Period.end(self) -> Moment { @to else Moment.from_ms(time.max_millis + 1) }

pub type PageSize = Int where 1 <= it <= 500
pub data Wanted is http.Query { cursor: Text = "", limit: PageSize = 100 }
