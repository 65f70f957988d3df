// The ways in which moderators correct the history. Nothing is erased: a correction has a stamp,
// and applies to the whole past for anyone who looks back from that stamp or a later one.
import error
import server/store
import ./access { MemberId }
import ./history { Stamp }
import ./proposals { Reason }
import ./state { State }
import ./topics { TopicId }
import ./votes { Strike, Vote, VoteId, VoteKey }

// Other writers wait while the votes are marked.
pub const max_votes_per_strike = 5_000

pub type CorrectionId = Text

// `authors` are those whose answers the votes were for.
pub data StruckVotes { count: Int, authors: Set<MemberId> }
pub data MergedTopics { source: TopicId, target: TopicId }
pub type Effect = strike(StruckVotes) | merge(MergedTopics)

// Who is making a correction, and why.
pub data Order { id: CorrectionId, moderator: MemberId, reason: Reason, now: Moment }

pub data Correction {
  stamp: Stamp,
  moderator: MemberId,
  reason: Reason,
  made_at: Moment,
  effect: Effect,
  is_reviewed: Bool = false,
}

pub data CorrectionIndexes { is_reviewed: store.Index<Bool> }

pub CorrectionIndexes is store.Indexes<CorrectionId, Correction> {
  fn add_keys(edit self, _id: CorrectionId, correction: Correction) {
    @is_reviewed.add(correction.is_reviewed)
  }
}

// All that happened at a strike's stamp is that the members whom it names lost votes. No vote was
// cast or struck at a merge's.
pub spec fn Correction.is_complete(self, state: State) -> Bool {
  (@effect is :merge(_) or every id: TopicId { state.topics.row(id)?.merge?.stamp != @stamp })
    and every key: VoteKey {
      if state.votes.row(key) is some(vote) {
        key.1 != @stamp
          and (vote.strike?.stamp != @stamp
            or @effect is :strike(struck) and struck.authors.has(key.0))
      }
    }
}

// This is for an id that came from a stored row or job, and not from a client.
pub fn stored(state: State, id: CorrectionId) -> Correction {
  state.corrections.get(id) else panic("a correction is never removed")
}

fn record(edit state: State, order: Order, stamp: Stamp, effect: Effect) {
  Order { id, moderator, reason, now } = order
  state.corrections.insert(id, Correction { stamp, moderator, reason, made_at: now, effect })
}

// Whether the chosen votes, and no others, were struck by this order.
spec fn has_struck(
  before: State,
  after: State,
  order: Order,
  is_chosen: fn(VoteKey, Vote) -> Bool,
) -> Bool {
  every key: VoteKey {
    if before.votes.row(key) is some(vote) and is_chosen(key, vote) {
      after.votes.row(key)
        == Vote { ..vote, strike: Strike { correction: order.id, stamp: after.latest } }
    } else {
      after.votes.row(key) == before.votes.row(key)
    }
  }
}

// A vote that's already struck is passed over, since two moderators' lists may overlap.
pub fn strike_votes(edit state: State, order: Order, ids: [VoteId]) {
  claim if succeeds {
    has_struck(old state, state, order, (_, vote) => vote.strike is none and ids.has(vote.id))
  }

  var keys = Set<VoteKey>()
  for done, id in ids {
    invariant every key: VoteKey {
      keys.has(key)
        == (state.votes.row(key) is some(vote) and vote.strike is none and ids[..done].has(vote.id))
    }

    (key, vote) = state.votes.find(it => it.id, id)
      else fail error.bad_request("there is no such vote", code: "unknown_vote")
    if vote.strike is none { keys.add(key) }
  }

  strike(edit state, order, keys.keys())
}

// Strikes the up votes that these members have given each other.
pub fn strike_ring(edit state: State, order: Order, members: Set<MemberId>) {
  claim if succeeds {
    has_struck(
      old state,
      state,
      order,
      ((author, _), vote) => members.has(author) and is_up_vote_from(vote, members),
    )
  }

  var keys = List<VoteKey>()
  for author in members {
    invariant every key: VoteKey {
      keys.has(key)
        == (members.has(key.0)
          and not _rest.has(key.0)
          and state.votes.row(key) is some(vote)
          and is_up_vote_from(vote, members))
    }

    keys += up_votes_from(state, members, author)
  }

  strike(edit state, order, keys)
}

spec fn is_up_vote_from(vote: Vote, voters: Set<MemberId>) -> Bool {
  vote.direction is :up and vote.strike is none and voters.has(vote.voter)
}

fn up_votes_from(state: State, voters: Set<MemberId>, author: MemberId) -> List<VoteKey> {
  claim every key: VoteKey {
    result.has(key)
      == (key.0 == author and state.votes.row(key) is some(vote) and is_up_vote_from(vote, voters))
  }

  var keys = List<VoteKey>()
  for row in state.votes.all().under(author) {
    invariant every key: VoteKey {
      keys.has(key)
        == (key.0 == author
          and not _rest.rows_left().has(key)
          and state.votes.row(key) is some(vote)
          and is_up_vote_from(vote, voters))
    }

    vote = row.value()
    if vote.is_standing_up_vote() and voters.has(vote.voter) { keys.push(row.key()) }
  }

  keys
}

fn strike(edit state: State, order: Order, keys: [VoteKey]) {
  if keys.is_empty() {
    fail error.conflict("none of those votes is left to strike", code: "nothing_to_strike")
  }

  if keys.size > max_votes_per_strike {
    fail error.conflict("strike fewer members' votes, or strike by id", code: "too_many_votes")
  }

  if keys.any(key => key.0 == order.moderator and state.votes.get(key)?.direction == :down) {
    fail error.forbidden("you can't strike a down vote on your own answer", code: "own_answer")
  }

  stamp = state.new_stamp(order.now)
  for done, key in keys {
    invariant every other: VoteKey {
      if (old state).votes.row(other) is some(vote) and keys[..done].has(other) {
        state.votes.row(other) == Vote { ..vote, strike: Strike { correction: order.id, stamp } }
      } else {
        state.votes.row(other) == (old state).votes.row(other)
      }
    }

    was_found =
      state.votes.update(key, vote => { vote.strike = Strike { correction: order.id, stamp } })

    if not was_found { panic("a vote is never removed") }
  }

  authors = Set.of(keys.map(((author, _)) => author))
  record(edit state, order, stamp, :strike(StruckVotes { count: keys.size, authors }))
}

pub fn merge_topics(edit state: State, order: Order, source: TopicId, target: TopicId) {
  stamp = state.new_stamp(order.now)
  topics.merge(edit state.topics, source, target, stamp)
  record(edit state, order, stamp, :merge(MergedTopics { source, target }))
}
