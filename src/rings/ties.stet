// The counted votes in which rings are found, and the limits that the searches hold a group to.
import /src/access { MemberId }

// How many up votes each member has given each other member.
pub type Ties = Map<MemberId, Map<MemberId, Size>>

// A larger group that keeps to itself is a community.
pub const max_ring_size = 50
const min_votes_inside = 5

pub fn is_mostly_inside(votes_inside: Int, votes_cast: Int) -> Bool {
  votes_inside >= min_votes_inside and votes_inside > votes_cast - votes_inside
}
