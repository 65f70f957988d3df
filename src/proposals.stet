// Proposals to edit, close or reopen a question. One becomes a decision, and takes effect, as soon
// as enough of its supporters hold the privilege that it needs.
import error
import json { Json }
import unicode
import server/store
import ./access { MemberId }
import ./history { Stamp }
import ./merit { are_the_qualified, is_qualified, is_qualified_supporter }
import ./privileges { Privilege }
import ./questions { Body, Question, QuestionId, Tags, Title }
import ./replay { revision_of }
import ./reputation
import ./state { State }
import ./topics { TopicId }

pub type ProposalId = Text
pub type Reason = Text where it.char_count() <= 500 and not unicode.trim(it).is_empty()

// What's left out stays as it is.
pub data Edit { title: Title?, body: Body?, tags: Tags? }

pub type Action = revise(Edit) | close | reopen

pub Action is Json {
  tag = :member("type")
  revise as "edit"
}

pub table privilege_for(action: Action) -> Privilege {
  :revise(_) => :editing
  :close     => :closing
  :reopen    => :reopening
}

// The parts of a question that a decision can set.
pub type Part = title | body | tags | is_closed

// `qualified` has the supporters who held the privilege at the moment of the decision. The first
// edit of a title or a body keeps the text that was asked, unless it predates these fields.
pub data Decision {
  stamp: Stamp,
  decided_at: Moment,
  qualified: Set<MemberId>,
  asked_title: Title? = none,
  asked_body: Body? = none,
}

// `revision` and `tags` are the question's, from when this was proposed. `lost_tags` are those that
// it was asked with and no longer had, and are empty in a proposal that predates the field.
pub data Proposal {
  question: QuestionId,
  revision: Int,
  tags: Tags,
  proposer: MemberId,
  action: Action,
  reason: Reason,
  supporters: Set<MemberId>,
  decision: Decision?,
  lost_tags: List<TopicId> = [],
}

// A question, and one of its revisions.
type Version = (QuestionId, Int)

// The last four have the decisions that set each part.
pub data ProposalIndexes {
  question: store.Index<QuestionId>,
  proposer: store.Index<MemberId>,
  decided: store.Index<Version>,
  titles: store.Index<Version>,
  bodies: store.Index<Version>,
  tags: store.Index<Version>,
  closings: store.Index<Version>,
}

pub ProposalIndexes is store.Indexes<ProposalId, Proposal> {
  fn add_keys(edit self, _id: ProposalId, proposal: Proposal) {
    @question.add(proposal.question)
    @proposer.add_amount(proposal.proposer, proposal.posted_size())
    if proposal.decision is none { return }

    version = (proposal.question, proposal.revision)
    @decided.add_unique(version)
    :revise(change) = proposal.action else return @closings.add(version)
    if change.title is not none { @titles.add(version) }
    if change.body is not none { @bodies.add(version) }
    if change.tags is not none { @tags.add(version) }
  }
}

type Walk = store.Iter<ProposalId, Proposal, store.InMemory, store.ByIndex<Version>>

inline fn walk_setting(state: State, question: QuestionId, part: Part) -> Walk {
  match part {
    :title => state.proposals.all_by(it => it.titles).under(question)
    :body => state.proposals.all_by(it => it.bodies).under(question)
    :tags => state.proposals.all_by(it => it.tags).under(question)
    :is_closed => state.proposals.all_by(it => it.closings).under(question)
  }
}

// Returns the decisions that set this part of a question, in the order in which they were decided.
pub fn all_setting(state: State, question: QuestionId, part: Part) -> List<ProposalId> {
  claim every id: ProposalId { result.has(id) == replay.sets(state, id, question, part) }
  claim every j in 0..result.size {
    every i in 0..j {
      revision_of(state, result[i]) <= revision_of(state, result[j])
    }
  }

  walk_setting(state, question, part).keys()
}

fn first_to_set(state: State, question: QuestionId, part: Part) -> ProposalId? {
  claim if result is some(id) {
    replay.sets(state, id, question, part)
  } else {
    every id: ProposalId { not replay.sets(state, id, question, part) }
  }

  claim every other: ProposalId {
    if result is some(id) and replay.sets(state, other, question, part) {
      revision_of(state, id) <= revision_of(state, other)
    }
  }

  walk_setting(state, question, part).limit(1).keys().first()
}

fn asked_tags(state: State, id: QuestionId, question: Question) -> Tags {
  proved require state.questions.row(id) == question

  claim replay.was_asked_with(state, id, result)

  first = first_to_set(state, id, :tags) else return question.tags
  stored(state, first).tags
}

// The bytes that count toward the proposer's quota.
fn Proposal.posted_size(self) -> Size {
  :revise(change) = @action else return @reason.size
  @reason.size + (change.title?.size else 0) + (change.body?.size else 0)
}

pub fn Proposal.privilege(self) -> Privilege { privilege_for(@action) }

// The tags that say who may support this. So an edit can't bring in its own supporters by changing
// them, or take the question away from those whom it was asked of.
pub fn Proposal.subjects(self) -> List<TopicId> { @tags + @lost_tags }

pub fn Proposal.is_carried_by(self, qualified: Set<MemberId>) -> Bool {
  // The rules and the reviews' claims call this too, so they wouldn't notice a mistake in it.
  claim result
    == (qualified.size >= (if @action is :revise(_) { 2 } else { 3 })
      and every member in qualified { @supporters.has(member) })

  qualified.size >= @privilege().quorum and @supporters.has_all(qualified)
}

// This is for an id that came from a stored row, and not from a client.
pub fn stored(state: State, id: ProposalId) -> Proposal {
  state.proposals.get(id) else panic("a proposal is never removed")
}

// A proposal lapses when a decision or an undo changes the question, since its supporters never saw
// that version.
pub type Status = pending | decided | lapsed

pub fn status(state: State, proposal: Proposal) -> Status {
  if proposal.decision is not none { return :decided }
  is_current = questions.stored(state, proposal.question).revision == proposal.revision
  if is_current { :pending } else { :lapsed }
}

// The proposer is its first supporter, and so needs the privilege too.
pub fn propose(
  edit state: State,
  id: ProposalId,
  proposer: MemberId,
  question_id: QuestionId,
  action: Action,
  reason: Reason,
  now: Moment,
) {
  question = error.found(state.questions.get(question_id))
  state.proposals.insert(id, Proposal {
    question: question_id,
    revision: question.revision,
    tags: question.tags,
    proposer,
    action: effect_of(state, question, action),
    reason,
    supporters: Set(),
    decision: none,
    lost_tags: asked_tags(state, question_id, question).filter(tag => not question.tags.has(tag)),
  })

  prove if replay.all_are_replayed(old state) { replay.all_are_replayed(state) } by {
    replay.support_keeps_replay(old state, state, id)
  }

  support(edit state, id, proposer, now)
}

// Returns what the action would do to the question, and refuses one that would do nothing.
fn effect_of(state: State, question: Question, action: Action) -> Action {
  match action {
    :revise(sent) => return :revise(changes_in(state, question, sent))
    :close => questions.require_open(question)
    :reopen => if not question.is_closed {
      fail error.conflict("the question is open", code: "question_open")
    }
  }

  action
}

// A form sends back the parts that it leaves alone, and those mustn't outlast an undo of the edit
// that set them. Tags are compared as they're shown, since different ids can stand for one topic.
fn changes_in(state: State, question: Question, take change: Edit) -> Edit {
  if change.title == question.title { change.title = none }
  if change.body == question.body { change.body = none }
  if change.tags is some(tags) {
    topics.require_all_known(state.topics, tags)
    shown = topics.resolve_all(state.topics, question.tags, state.latest)
    if topics.resolve_all(state.topics, tags, state.latest) == shown { change.tags = none }
  }

  if change.title is none and change.body is none and change.tags is none {
    fail error.bad_request("the edit changes nothing", code: "no_change")
  }

  change
}

fn revised(take question: Question, change: Edit) -> Question {
  question.size_before_edits = question.posted_size()
  if change.title is some(title) { question.title = title }
  if change.body is some(body) { question.body = body }
  if change.tags is some(tags) { question.tags = tags }
  question
}

// Every supporter is judged afresh, since an earlier one may have lost the privilege meanwhile.
pub fn support(edit state: State, id: ProposalId, member: MemberId, now: Moment) {
  // Every qualified member can support a pending proposal, and nobody else can.
  claim succeeds
    == ((old state).proposals.row(id) is some(was)
      and was.decision is none
      and (old state).questions.row(was.question)?.revision == was.revision
      and is_qualified(
        state.votes,
        state.topics,
        member,
        was.privilege(),
        was.tags + was.lost_tags,
        state.latest,
        state.latest,
      ))

  // It's decided just when enough of its supporters are qualified.
  claim if succeeds {
    state.proposals.row(id) is some(saved)
      and saved.supporters.has(member)
      and any qualified: Set<MemberId> {
        are_the_qualified(qualified, state, saved, state.latest, state.latest)
          and (saved.decision is not none) == saved.is_carried_by(qualified)
      }
  }

  claim if succeeds and replay.all_are_replayed(old state) { replay.all_are_replayed(state) }

  var proposal = error.found(state.proposals.get(id))
  if status(state, proposal) is not :pending {
    fail error.conflict("the proposal has been decided or has lapsed", code: "not_pending")
  }

  stamp = state.new_stamp(now)

  // This comes first, so that someone with no privilege can't set off the others' replays.
  if not reputation.qualifies(state, member, proposal.privilege(), proposal.subjects(), stamp) {
    fail error.forbidden("you don't hold that privilege in this subject", code: "not_qualified")
  }

  proposal.supporters.add(member)
  qualified = qualified_supporters(state, proposal, member, stamp)
  if proposal.is_carried_by(qualified) {
    proposal.decision = new_decision(state, proposal, stamp, now, qualified)
    carry_out(edit state, proposal)
  }

  state.proposals.put(id, proposal)
  prove if replay.all_are_replayed(old state) { replay.all_are_replayed(state) } by {
    replay.support_keeps_replay(old state, state, id)
  }
}

// `newest` has just been judged, and isn't replayed again.
fn qualified_supporters(
  state: State,
  proposal: Proposal,
  newest: MemberId,
  at: Stamp,
) -> Set<MemberId> {
  proved require is_qualified(
    state.votes,
    state.topics,
    newest,
    proposal.privilege(),
    proposal.tags + proposal.lost_tags,
    at,
    at,
  )

  claim are_the_qualified(result, state, proposal, at, at)

  var qualified = Set<MemberId>()
  for supporter in proposal.supporters {
    if supporter == newest
        or reputation.qualifies(state, supporter, proposal.privilege(), proposal.subjects(), at) {
      qualified.add(supporter)
    }
  }

  qualified
}

fn new_decision(
  state: State,
  proposal: Proposal,
  stamp: Stamp,
  now: Moment,
  qualified: Set<MemberId>,
) -> Decision {
  question = questions.stored(state, proposal.question)
  var decision = Decision { stamp, decided_at: now, qualified }
  :revise(change) = proposal.action else return decision
  if change.title is not none and first_to_set(state, proposal.question, :title) is none {
    decision.asked_title = question.title
  }

  if change.body is not none and first_to_set(state, proposal.question, :body) is none {
    decision.asked_body = question.body
  }

  decision
}

fn carry_out(edit state: State, proposal: Proposal) {
  var question = questions.stored(state, proposal.question)
  match proposal.action {
    :revise(change) => question = revised(question, change)
    :close => question.is_closed = true
    :reopen => question.is_closed = false
  }

  question.revision += 1
  state.questions.put(proposal.question, question)
}
