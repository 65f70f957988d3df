// The route that flags groups who mostly vote for each other.
import json { Json }
import server/http { Request, Staff }
import server/verbs { Verbs }
import /src/access { MemberId }
import /src/clearances
import /src/rings/ties { Ties }
import /src/state { database }
import /src/votes

pub fn add_routes(edit router: http.Router<Text>) {
  // This reads every vote in the community.
  router.with(http.Options { cpu: 30s, memory: 1 << 30 }, group => group.read("GET /rings", list))
}

// Of the member's `up_votes_cast`, `up_votes_inside` went to others in the ring.
data RingMember is Json { id: MemberId, up_votes_inside: Int, up_votes_cast: Int }
data RingView is Json { members: List<RingMember> }
data RingsView is Json { rings: List<RingView> }

fn view(ties: Ties, ring: [MemberId]) -> RingView {
  members = ring.map(id => RingMember {
    id,
    up_votes_inside: ring.sum(other => ties[id].get(other) else 0),
    up_votes_cast: ties[id].values().sum(),
  })

  RingView { members }
}

fn list(_: Staff<Text>, request: Request) -> RingsView {
  database.read(request, state => {
    ties = votes.ties(state)
    RingsView { rings: clearances.rings_to_show(state, ties).map(ring => view(ties, ring)) }
  })
}
