// Who may do what. Customers have no accounts, and every account may do what a kiosk does.
import server/http

// Each role includes those above it. Accounts are saved with the rank, so don't renumber them.
pub table Role | rank: Int {
  kiosk        | 0
  clerk        | 1
  manager      | 2
  admin        | 3
}

// A handler that takes one of these first refuses every lower role.
pub type Kiosk = http.SignedIn<Text>
pub type Manager = http.Staff<Text>  // main sets `staff_role`.
