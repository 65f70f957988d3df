// The ways in which moderators correct the history. Nothing is erased: a correction has a stamp,
// and applies to the whole past for anyone who looks back from that stamp or a later one.
import error
import ./access { MemberId }
import ./history { Stamp }
import ./proposals { Reason }
import ./state { State }
import ./topics { TopicId }
import ./votes { Strike, Vote, VoteId, VoteKey }

// Other writers wait while the votes are marked.
pub const max_votes_per_strike = 5_000

pub type CorrectionId = Text

// `authors` are those whose answers the votes were for.
pub data StruckVotes { count: Int, authors: Set<MemberId> }
pub data MergedTopics { source: TopicId, target: TopicId }
pub type Effect = strike(StruckVotes) | merge(MergedTopics)

// Who is making a correction, and why.
pub data Order { id: CorrectionId, moderator: MemberId, reason: Reason, now: Moment }

pub data Correction {
  stamp: Stamp,
  moderator: MemberId,
  reason: Reason,
  made_at: Moment,
  effect: Effect,
  is_reviewed: Bool = false,
}

// All that happened at a strike's stamp is that the members whom it names lost votes.
pub spec fn Correction.is_complete(self, state: State) -> Bool {
  @effect is not :strike(struck)
    or (every id: TopicId { state.topics.row(id)?.merge?.stamp != @stamp }) and every key: VoteKey {
      if state.votes.row(key) is some(vote) {
        key.1 != @stamp and (vote.strike?.stamp != @stamp or struck.authors.has(key.0))
      }
    }
}

// This is for an id that came from a stored row or job, and not from a client.
pub fn stored(state: State, id: CorrectionId) -> Correction {
  state.corrections.get(id) else panic("a correction is never removed")
}

fn record(edit state: State, order: Order, stamp: Stamp, effect: Effect) {
  Order { id, moderator, reason, now } = order
  state.corrections.insert(id, Correction { stamp, moderator, reason, made_at: now, effect })
}

// A vote that's already struck is passed over, since two moderators' lists may overlap.
pub fn strike_votes(edit state: State, order: Order, ids: [VoteId]) {
  var keys = Set<VoteKey>()
  for id in ids {
    (key, vote) = state.votes.find(it => it.id, id)
      else fail error.bad_request("there is no such vote", code: "unknown_vote")
    if vote.strike is none { keys.add(key) }
  }

  strike(edit state, order, keys.keys())
}

// Strikes the up votes that these members have given each other.
pub fn strike_ring(edit state: State, order: Order, members: Set<MemberId>) {
  var keys = List<VoteKey>()
  for author in members {
    for row in state.votes.all().under(author) {
      vote = row.value()
      if vote.is_standing_up_vote() and members.has(vote.voter) { keys.push(row.key()) }
    }
  }

  strike(edit state, order, keys)
}

fn strike(edit state: State, order: Order, keys: [VoteKey]) {
  if keys.is_empty() {
    fail error.conflict("none of those votes is left to strike", code: "nothing_to_strike")
  }

  if keys.size > max_votes_per_strike {
    fail error.conflict("strike fewer members' votes, or strike by id", code: "too_many_votes")
  }

  stamp = state.new_stamp(order.now)
  for done, key in keys {
    invariant every other: VoteKey {
      if (old state).votes.row(other) is some(vote) and keys[..done].has(other) {
        state.votes.row(other) == Vote { ..vote, strike: Strike { correction: order.id, stamp } }
      } else {
        state.votes.row(other) == (old state).votes.row(other)
      }
    }

    was_found =
      state.votes.update(key, vote => { vote.strike = Strike { correction: order.id, stamp } })

    if not was_found { panic("a vote is never removed") }
  }

  authors = Set.of(keys.map(((author, _)) => author))
  record(edit state, order, stamp, :strike(StruckVotes { count: keys.size, authors }))
}

pub fn merge_topics(edit state: State, order: Order, source: TopicId, target: TopicId) {
  stamp = state.new_stamp(order.now)
  topics.merge(edit state.topics, source, target, stamp)
  record(edit state, order, stamp, :merge(MergedTopics { source, target }))
}
