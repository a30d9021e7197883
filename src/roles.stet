// Who may do what. Customers have no accounts, and every account may do what a kiosk does.
import server/http
import server/saved_state { Tx }
import server/verbs

// Each role includes those of lower rank. Accounts are saved with the rank, so don't renumber them.
pub table Role | rank: Int {
  kiosk        | 0
  clerk        | 1
  manager      | 2
  admin        | 3
}

// Each later admin has a higher rank than the last, so any rank from 3 up is an admin's.
pub fn Role.at_rank(rank: Int) -> Role {
  Role.all.last_where(each => each.rank <= rank) else panic("no rank is below a kiosk's")
}

// A handler that takes one of these first refuses every lower role.
pub type Kiosk = http.SignedIn<Text>
pub type Clerk = verbs.HasRole<Text, 1>
pub type Manager = http.Staff<Text>  // main sets `staff_role`.

// Whether this change is made by someone who may work the counter that `clerk` opened.
pub fn may_work(tx: Tx, clerk: Str) -> Bool { tx.user_id == clerk or tx.role >= Role.manager.rank }
