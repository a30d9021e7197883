// A booking, which becomes a ticket when its holder checks in.
import ./hours { Calendar }
import ./names { Label }

// `ticket` is the number that its holder got by checking in.
pub data Appointment { errand: Text, at: Moment, name: Label, ticket: Int? = none }

// Whether its time is still to come, and we'll be closed then.
pub fn Appointment.is_outside(self, calendar: Calendar, now: Moment) -> Bool {
  @at > now and not calendar.is_open(@at)
}

// How early and how late its holder may check in.
pub const max_early = 1h
pub const max_late = 15m
