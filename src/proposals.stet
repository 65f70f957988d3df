// The saved proposals to edit, close or reopen a question, and the decisions that they become.
// src/deciding.stet makes and supports them.
import json { Json }
import unicode
import server/store
import ./access { MemberId }
import ./history { Stamp }
import ./privileges { Privilege }
import ./questions { Body, QuestionId, Tags, Title }
import ./state { State }
import ./topics { TopicId }

pub type ProposalId = Text
pub type Reason = Text where it.char_count() <= 500 and not unicode.trim(it).is_empty()

// What's left out stays as it is.
pub data Edit { title: Title?, body: Body?, tags: Tags? }

pub type Action = revise(Edit) | close | reopen

pub Action is Json {
  tag = :member("type")
  revise as "edit"
}

pub table privilege_for(action: Action) -> Privilege {
  :revise(_) => :editing
  :close     => :closing
  :reopen    => :reopening
}

// `qualified` has the supporters who held the privilege at the moment of the decision.
// src/as_asked.stet explains the last two fields.
pub data Decision {
  stamp: Stamp,
  decided_at: Moment,
  qualified: Set<MemberId>,
  asked_title: Title? = none,
  asked_body: Body? = none,
}

// `revision` and `tags` are the question's, from when this was proposed. src/as_asked.stet explains
// `lost_tags`.
pub data Proposal {
  question: QuestionId,
  revision: Int,
  tags: Tags,
  proposer: MemberId,
  action: Action,
  reason: Reason,
  supporters: Set<MemberId>,
  decision: Decision?,
  lost_tags: List<TopicId> = [],
}

// A question, and one of its revisions.
type Version = (QuestionId, Int)

// The last four have the decisions that set each part, which src/parts.stet looks up.
pub data ProposalIndexes {
  question: store.Index<QuestionId>,
  proposer: store.Index<MemberId>,
  decided: store.Index<Version>,
  titles: store.Index<Version>,
  bodies: store.Index<Version>,
  tags: store.Index<Version>,
  closings: store.Index<Version>,
}

pub ProposalIndexes is store.Indexes<ProposalId, Proposal> {
  fn add_keys(edit self, _id: ProposalId, proposal: Proposal) {
    @question.add(proposal.question)
    @proposer.add_amount(proposal.proposer, proposal.posted_size())
    if proposal.decision is none { return }

    version = (proposal.question, proposal.revision)
    @decided.add_unique(version)
    :revise(change) = proposal.action else return @closings.add(version)
    if change.title is not none { @titles.add(version) }
    if change.body is not none { @bodies.add(version) }
    if change.tags is not none { @tags.add(version) }
  }
}

// The bytes that count toward the proposer's quota.
fn Proposal.posted_size(self) -> Size {
  :revise(change) = @action else return @reason.size
  @reason.size + (change.title?.size else 0) + (change.body?.size else 0)
}

pub fn Proposal.privilege(self) -> Privilege { privilege_for(@action) }

// The tags that say who may support this. So an edit can't bring in its own supporters by changing
// them, or take the question away from those whom it was asked of.
pub fn Proposal.subjects(self) -> List<TopicId> { @tags + @lost_tags }

pub fn Proposal.is_carried_by(self, qualified: Set<MemberId>) -> Bool {
  // The rules and the reviews' claims call this too, so they wouldn't notice a mistake in it.
  claim result
    == (qualified.size >= (if @action is :revise(_) { 2 } else { 3 })
      and every member in qualified { @supporters.has(member) })

  qualified.size >= @privilege().quorum and @supporters.has_all(qualified)
}

// This is for an id that came from a stored row, and not from a client.
pub fn stored(state: State, id: ProposalId) -> Proposal {
  state.proposals.get(id) else panic("a proposal is never removed")
}

// A proposal lapses when a decision or an undo changes the question, since its supporters never saw
// that version.
pub type Status = pending | decided | lapsed

pub fn status(state: State, proposal: Proposal) -> Status {
  if proposal.decision is not none { return :decided }
  is_current = questions.stored(state, proposal.question).revision == proposal.revision
  if is_current { :pending } else { :lapsed }
}
