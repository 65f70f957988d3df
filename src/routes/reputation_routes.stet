// The routes that show a member's scores and privileges.
import error
import json { Json }
import time
import server/http { Request, SignedIn }
import server/verbs { Verbs }
import /src/access { MemberId }
import /src/privileges { Privilege }
import /src/reputation { Reputation }
import /src/state { database, State }
import /src/topics { TopicId }
import /src/worth

pub fn add_routes(edit router: http.Router<Text>) {
  // These replay every vote that the member has received.
  router.with(http.Options { cpu: 10s }, group => {
    group.read("GET /members/:id", show_member)
    group.read("GET /members/:id/topics/:topic", show_standing)
  })
}

type Points = Decimal(2)

// It's rounded down, so that a score which looks high enough for a privilege always is.
fn to_points(score: Int) -> Points {
  Points.from_ratio(score, worth.point, :floor) else panic("a score shrinks when it is divided")
}

data TopicScore is Json { topic: TopicId, name: Text, score: Points, privileges: List<Privilege> }
data MemberView is Json { id: MemberId, name: Text, topics: List<TopicScore> }

fn show_member(_: SignedIn<Text>, request: Request, id: Str) -> MemberView {
  member = error.found(database.members().get(id))
  now = Clock.now()
  database.read(request, state => {
    earned = reputation.of(state, id, state.latest.next(now))
    scores = earned.standings.map((topic, standing) => TopicScore {
      topic,
      name: topics.stored(state.topics, topic).name,
      score: to_points(standing.score.value),
      privileges: standing.tenures.filter(it => it.is_held()).map(it => it.privilege),
    })

    MemberView { id, name: member.name, topics: scores.sorted_by(it => -it.score) }
  })
}

type Event = granted | withdrawn
data ChangeView is Json { date: time.Date, privilege: Privilege, event: Event, score: Points }

// `privileges` includes those that come from a broader topic, and `history` is just this topic's.
data StandingView is Json { score: Points, privileges: List<Privilege>, history: List<ChangeView> }

fn history_in(earned: Reputation, topic: TopicId) -> List<ChangeView> {
  standing = earned.standings.get(topic) else return []
  changes = standing.tenures.flat_map(tenure => tenure.changes.map(it => (tenure.privilege, it)))
  changes.sorted_by(((_, change)) => change.stamp).map(((privilege, change)) => ChangeView {
    date: change.stamp.date(),
    privilege,
    event: if change.is_grant { :granted } else { :withdrawn },
    score: to_points(change.score),
  })
}

fn show_standing(_: SignedIn<Text>, request: Request, id: Str, topic: Str) -> StandingView {
  _ = error.found(database.members().get(id))
  now = Clock.now()
  database.read(request, state => {
    if not state.topics.has(topic) { fail error.not_found() }
    at = state.latest.next(now)
    earned = reputation.of(state, id, at)
    current = topics.resolve(state.topics, topic, at)
    paths = topics.paths(state.topics, [current], at)
    StandingView {
      score: to_points(earned.score(current)),
      privileges: Privilege.all.filter(privilege => earned.qualified(privilege, paths, at)),
      history: history_in(earned, current),
    }
  })
}
