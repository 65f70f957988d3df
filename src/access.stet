// The roles, which are appointed. They're separate from privileges, which can only be earned.
import server/saved_state { Tx }

pub type MemberId = Text

pub const member_role = 0
pub const moderator_role = 1
pub const admin_role = 2

pub fn is_by_moderator(tx: Tx) -> Bool { tx.role >= moderator_role }
