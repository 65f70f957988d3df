// Votes on answers. They're the history that every score is worked out from.
import error
import server/store
import ./access { MemberId }
import ./corrections { CorrectionId }
import ./history { Stamp }
import ./questions { AnswerId, Tags }
import ./rings/definitions { votes_between }
import ./rings/ties { Ties }
import ./state { State }
import ./worth { Direction }

pub type VoteId = Text

// The answer's author comes first, so that a member's votes are next to each other, in order.
pub type VoteKey = (MemberId, Stamp)

pub data Strike { correction: CorrectionId, stamp: Stamp }

// A struck vote is kept, so that it can't be cast again.
pub data Vote {
  id: VoteId,
  voter: MemberId,
  answer: AnswerId,
  direction: Direction,
  tags: Tags,  // as they were when it was cast, so that an edit can't move reputation
  cast_at: Moment,
  strike: Strike? = none,
}

pub fn Vote.was_struck_by(self, at: Stamp) -> Bool {
  @strike is some(strike) and strike.stamp <= at
}

pub fn Vote.is_standing_up_vote(self) -> Bool { @direction is :up and @strike is none }

pub data VoteIndexes {
  id: store.Index<VoteId>,
  ballot: store.Index<(MemberId, AnswerId)>,
  tally: store.Index<(AnswerId, Text)>,
  voter: store.Index<MemberId>,
}

pub VoteIndexes is store.Indexes<VoteKey, Vote> {
  fn add_keys(edit self, _key: VoteKey, vote: Vote) {
    @id.add_unique(vote.id)
    @ballot.add_unique((vote.voter, vote.answer))
    if vote.strike is none { @tally.add((vote.answer, vote.direction.name)) }
    @voter.add(vote.voter)
  }
}

pub type Votes = store.Table<VoteKey, Vote, store.InMemory, VoteIndexes>

pub fn cast(
  edit state: State,
  id: VoteId,
  voter: MemberId,
  answer_id: AnswerId,
  direction: Direction,
  now: Moment,
) {
  // No fair vote is refused, and one that's accepted is saved as it was cast.
  claim succeeds
    == ((old state).answers.row(answer_id) is some(answer)
      and answer.author != voter
      and (old state).votes.rows_with(it => it.ballot, (voter, answer_id)).size() == 0)
  claim if succeeds {
    state.answers.row(answer_id) is some(answer)
      and state.votes.row((answer.author, state.latest)) is some(vote)
      and (vote.voter, vote.answer, vote.direction) == (voter, answer_id, direction)
      and vote.strike is none
  }

  answer = error.found(state.answers.get(answer_id))
  if answer.author == voter {
    fail error.forbidden("you can't vote on your own answer", code: "own_answer")
  }

  if state.votes.find(it => it.ballot, (voter, answer_id)) is not none {
    fail error.conflict("you have already voted on this answer", code: "already_voted")
  }

  tags = questions.stored(state, answer.question).tags
  vote = Vote { id, voter, answer: answer_id, direction, tags, cast_at: now }
  stamp = state.new_stamp(now)
  state.votes.insert((answer.author, stamp), vote)
}

pub fn tally(state: State, answer: AnswerId, direction: Direction) -> Int {
  state.votes.count_by(it => it.tally, (answer, direction.name))
}

spec fn is_up_vote_by(vote: Vote, voter: MemberId) -> Bool {
  vote.voter == voter and vote.direction is :up and vote.strike is none
}

spec fn total_given(given: Ties, voter: MemberId) -> Int {
  if given.get(voter) is some(counts) { counts.values().sum() } else { 0 }
}

// Whether these are the counts of the up votes that aren't struck, with no entry for a count of 0.
spec fn are_counts_of(given: Ties, rows: [(VoteKey, Vote)]) -> Bool {
  (every voter: MemberId {
    total_given(given, voter) == rows.count(((_, vote)) => is_up_vote_by(vote, voter))
  })
    and every voter: MemberId {
      every author: MemberId {
        given.get(voter)?.get(author) != 0
          and votes_between(given, voter, author)
            == rows.count(((key, vote)) => key.0 == author and is_up_vote_by(vote, voter))
      }
    }
}

fn count_vote(edit given: Ties, by: MemberId, to: MemberId) {
  claim every voter: MemberId {
    total_given(given, voter) == total_given(old given, voter) + if voter == by { 1 } else { 0 }
  }

  claim every voter: MemberId {
    every author: MemberId {
      given.get(voter)?.get(author)
        == if voter == by and author == to {
          some(votes_between(old given, by, to) + 1)
        } else {
          (old given).get(voter)?.get(author)
        }
    }
  }

  given.get_or_insert(by, Map()).get_or_insert(to, 0) += 1
}

pub fn ties(state: State) -> Ties {
  claim are_counts_of(result, state.votes.entries())

  var given: Ties = Map()
  spec rows = state.votes.entries()
  spec var done = 0
  for row in state.votes.all() {
    invariant 0 <= done <= rows.size and are_counts_of(given, rows[..done])
    invariant every i, (key, _) in rows { _rest.rows_left().has(key) == (i >= done) }

    prove done < rows.size and rows[done].0 == row.key()
    vote = row.value()
    prove identical(rows[done].1, vote)
    if vote.is_standing_up_vote() { count_vote(edit given, vote.voter, row.key().0) }
    spec done += 1
  }

  given
}
