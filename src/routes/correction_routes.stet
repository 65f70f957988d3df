// The routes by which moderators correct the history.
import error
import json { Json }
import server/http { Created, Reply, Request, Response, Staff }
import server/saved_state { Tx }
import server/verbs { Verbs }
import ./paging { Listing, Wanted }
import /src/access { MemberId }
import /src/corrections { Correction, CorrectionId, Order }
import /src/proposals { Reason }
import /src/review_jobs
import /src/rings/ties { max_ring_size }
import /src/state { database, State }
import /src/topics { TopicId }
import /src/votes { VoteId }

pub fn add_routes(edit router: http.Router<Text>) {
  router.read("GET /corrections", list)
  router.read("GET /corrections/:id", show)
  router.write("POST /merges", merge_topics)
  router.with(http.Options { cpu: 1s }, group => {
    group.write("POST /strikes", strike_votes)
    group.write("POST /strikes/ring", strike_ring)
  })
}

data StrikeView { vote_count: Int }
data MergeView { source: TopicId, target: TopicId }
type EffectView = strike(StrikeView) | merge(MergeView)
EffectView is Json { tag = :member("type") }

data CorrectionView is Json {
  id: CorrectionId,
  moderator: MemberId,
  reason: Text,
  made_at: Moment,
  effect: EffectView,
  is_reviewed: Bool,
}

fn view(id: CorrectionId, correction: Correction) -> CorrectionView {
  Correction { moderator, reason, made_at, is_reviewed, .. } = correction
  effect: EffectView = match correction.effect {
    :strike(struck) => :strike(StrikeView { vote_count: struck.count })
    :merge(merged) => :merge(MergeView { source: merged.source, target: merged.target })
  }

  CorrectionView { id, moderator, reason, made_at, effect, is_reviewed }
}

fn find(state: State, id: CorrectionId) -> CorrectionView {
  view(id, error.found(state.corrections.get(id)))
}

fn list(_: Staff<Text>, request: Request, wanted: Wanted) -> Listing<CorrectionView> {
  database.read(request, state => {
    newest_first = state.corrections.all().reversed()
    paging.listing(newest_first.page(wanted.from, wanted.limit, (id, row) => view(id, row)))
  })
}

fn show(_: Staff<Text>, request: Request, id: Str) -> CorrectionView {
  database.read(request, state => find(state, id))
}

fn correct(
  edit state: State,
  edit tx: Tx,
  reason: Reason,
  make: fn(edit State, Order) fails error.Error,
) -> Response {
  id = tx.new_id()
  make(edit state, Order { id, moderator: tx.user_id, reason, now: tx.now })
  review_jobs.schedule(edit tx, id)
  Created(find(state, id)).respond()
}

type VoteIds = List<VoteId> where 1 <= it.size <= corrections.max_votes_per_strike
data NewStrike is Json { votes: VoteIds, reason: Reason }

fn strike_votes(caller: Staff<Text>, request: Request, new: NewStrike) -> Response {
  database.write(request, caller, (state, tx) => {
    correct(edit state, edit tx, new.reason, (draft, order) => {
      corrections.strike_votes(edit draft, order, new.votes)
    })
  })
}

type RingMembers = List<MemberId> where 2 <= it.size <= max_ring_size
data NewRingStrike is Json { members: RingMembers, reason: Reason }

fn strike_ring(caller: Staff<Text>, request: Request, new: NewRingStrike) -> Response {
  database.write(request, caller, (state, tx) => {
    access.require_members(tx, new.members)
    correct(edit state, edit tx, new.reason, (draft, order) => {
      corrections.strike_ring(edit draft, order, Set.of(new.members))
    })
  })
}

data NewMerge is Json { source: TopicId, target: TopicId, reason: Reason }

fn merge_topics(caller: Staff<Text>, request: Request, new: NewMerge) -> Response {
  database.write(request, caller, (state, tx) => {
    correct(edit state, edit tx, new.reason, (draft, order) => {
      corrections.merge_topics(edit draft, order, new.source, new.target)
    })
  })
}
