// The roles, which are appointed. They're separate from privileges, which can only be earned.
import error
import server/saved_state { Tx }

pub type MemberId = Text

pub const member_role = 0
pub const moderator_role = 1
pub const admin_role = 2

pub fn is_by_moderator(tx: Tx) -> Bool { tx.role >= moderator_role }

pub fn require_members(tx: Tx, ids: [MemberId]) {
  if ids.any(id => tx.members.get(id) is none) {
    fail error.bad_request("there is no such member", code: "unknown_member")
  }
}
