// A booking, which becomes a ticket when its holder checks in.
import ./names { Label }

// `ticket` is the number that its holder got by checking in.
pub data Appointment { errand: Text, at: Moment, name: Label, ticket: Int? = none }

pub fn Appointment.check_in_opens(self) -> Moment { @at - 1h }
pub fn Appointment.check_in_closes(self) -> Moment { @at + 15m }
