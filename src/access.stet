// Who may do what. All staff work for one company, and see every settlement.
import error
import server/http
import server/saved_state { Tx }
import server/verbs
import ./sheet { Stamp }

// Each role includes those above it. The store keeps a role's position, so don't reorder them.
pub type Role = visitor | technician | planner | admin

// The role of an admin whom the operator names at startup, who outranks other admins. It isn't a
// case of Role, so that no request can ask for it.
pub const startup_admin_role = Int(Role.admin) + 1

// A handler that takes one of these runs only for a caller who has at least that role.
pub type Technician = verbs.HasRole<Text, 1>
pub type Planner = verbs.HasRole<Text, 2>
pub type Admin = http.Staff<Text>  // main.stet sets the role that this needs.

// A planner's change begins with this, since the proof of `State.rules` can't see which handler
// made the change.
pub fn check_is_planner(tx: Tx) {
  if tx.role < Int(Role.planner) { fail error.forbidden() }
}

// Names the member who is making this change.
pub fn stamp(tx: Tx) -> Stamp {
  member = tx.members.get(tx.user_id) else panic("only a member can be signed in")
  Stamp { member_id: tx.user_id, name: member.name, at: tx.now }
}
