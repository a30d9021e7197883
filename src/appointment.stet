// A booking, which becomes a ticket when its holder checks in.
import ./names { Label }

// `ticket` is the number that its holder got by checking in.
pub data Appointment { errand: Text, at: Moment, name: Label, ticket: Int? = none }

// How early and how late its holder may check in.
pub const max_early = 1h
pub const max_late = 15m
