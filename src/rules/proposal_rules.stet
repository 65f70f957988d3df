// How a proposal is made and supported, and what its decision records.
import server/saved_state { Tx }
import /src/merit
import /src/proposals { Edit, Proposal, ProposalId }
import /src/questions { Question, Tags }
import /src/revisions
import /src/state { State }
import /src/topics

pub fn enforce(before: State, after: State, edit tx: Tx) {
  var kept = tx.keeps_rule(
    "the record of a decision never changes",
    after.proposals.all_old_rows(before.proposals, it => it.decision is none),
  )
  proved require kept

  kept = tx.keeps_rule(
    "a proposal stays as it was made, and support is one's own",
    after.proposals.all_changes(before.proposals, (_, old_proposal, new_proposal) => {
      proposal = new_proposal else return false
      if old_proposal is some(was) {
        Proposal { ..proposal, supporters: was.supporters, decision: was.decision } == was
          and proposal.supporters.all(id => id == tx.user_id or was.supporters.has(id))
      } else {
        question = before.questions.get(proposal.question) else return false
        (proposal.revision, proposal.tags) == (question.revision, question.tags)
          and proposal.proposer == tx.user_id
          and proposal.supporters.all(id => id == tx.user_id)
      }
    }),
  )
  proved require kept

  // An undo leaves a part as the last edit to name it set it, which would keep the undone text.
  kept = tx.keeps_rule(
    "a new edit names only what it changes",
    after.proposals.all_changes(before.proposals, (_, old_proposal, new_proposal) => {
      if old_proposal is not none { return true }
      proposal = new_proposal else return true
      :revise(change) = proposal.action else return true
      before.questions.get(proposal.question) is some(question)
        and names_only_changes(change, question, before)
    }),
  )
  proved require kept

  // These would take too long to check at each change, so they're only proved.
  if not tx.skips_proof {
    proved require if has_true_subjects(before) { has_true_subjects(after) }
    proved require has_asked_subjects(before, after)
    proved require has_qualified_decisions(before, after)
  }
}

pub proof fn starts_out_sound() { claim has_true_subjects(State {}) }

fn names_only_changes(change: Edit, question: Question, state: State) -> Bool {
  change.title != question.title
    and change.body != question.body
    and (change.tags is not some(tags)
      or topics.resolve_all(state.topics, tags, state.latest)
        != topics.resolve_all(state.topics, question.tags, state.latest))
}

// A proposal that could still take effect has the tags that its question has now.
internal spec fn has_true_subjects(state: State) -> Bool {
  every id: ProposalId {
    if state.proposals.row(id) is some(proposal) {
      state.questions.row(proposal.question) is some(question)
        and proposal.revision <= question.revision
        and (proposal.revision < question.revision or proposal.tags == question.tags)
    }
  }
}

// No edit takes a question out of reach. Each new proposal is judged by the tags that its question
// has and those that it was asked with, and by no others.
spec fn has_asked_subjects(before: State, after: State) -> Bool {
  every id: ProposalId {
    if after.proposals.row(id) is some(proposal) and before.proposals.row(id) is none {
      any asked: Tags {
        revisions.was_asked_with(before, proposal.question, asked)
          and proposal.lost_tags == asked.filter(tag => not proposal.tags.has(tag))
      }
    }
  }
}

// Each new decision records just the supporters who hold its privilege at that moment.
spec fn has_qualified_decisions(before: State, after: State) -> Bool {
  every id: ProposalId {
    if after.proposals.row(id) is some(proposal)
        and proposal.decision is some(decision)
        and before.proposals.row(id)?.decision is none {
      merit.are_the_qualified(decision.qualified, after, proposal, decision.stamp, decision.stamp)
    }
  }
}
