// The lists of decisions that no longer had enough qualified supporters.
import error
import json { Json }
import server/http { Request, Staff }
import server/verbs { Verbs }
import ./paging { Listing, Wanted }
import ./ruling_routes { RulingView }
import /src/access { MemberId }
import /src/corrections { CorrectionId }
import /src/privileges { Privilege }
import /src/proposals { Action, ProposalId }
import /src/questions { QuestionId }
import /src/review { Finding }
import /src/rulings
import /src/state { database, State }

pub fn add_routes(edit router: http.Router<Text>) {
  router.read("GET /corrections/:id/unsupported-decisions", list_for_correction)
  router.read("GET /unsupported-decisions", list_current)
}

table type_of(action: Action) -> Str {
  :revise(_) => "edit"
  :close     => "close"
  :reopen    => "reopen"
}

data FindingView {
  proposal: ProposalId,
  question: QuestionId,
  title: Text,
  action_type: Text,
  decided_at: Moment,
  privilege: Privilege,
  correction: CorrectionId,
  quorum: Int,
  qualified: List<MemberId>,
  unqualified: List<MemberId>,
  ruling: RulingView??,
}

FindingView is Json { action_type as "type" }

fn view(state: State, id: ProposalId, finding: Finding) -> FindingView {
  proposal = proposals.stored(state, id)
  decision = proposal.decision else panic("a finding is about a decision")
  FindingView {
    proposal: id,
    question: proposal.question,
    title: questions.stored(state, proposal.question).title,
    action_type: type_of(proposal.action),
    decided_at: decision.decided_at,
    privilege: proposal.privilege(),
    correction: finding.correction,
    quorum: proposal.privilege().quorum,
    qualified: finding.qualified.keys(),
    unqualified: proposal.supporters.difference(finding.qualified).keys(),
    ruling: ruling_routes.view_for(state, id),
  }
}

fn list_for_correction(
  _: Staff<Text>,
  request: Request,
  id: Str,
  wanted: Wanted,
) -> Listing<FindingView> {
  database.read(request, state => {
    // Part of the list could be mistaken for all of it.
    if not error.found(state.corrections.get(id)).is_reviewed { fail review.still_running() }

    rows = state.findings.all_with_key(it => it.unsupported_after, id)
    paging.listing(rows.page(wanted.from, wanted.limit, (key, row) => view(state, key.0, row)))
  })
}

fn list_current(_: Staff<Text>, request: Request, wanted: Wanted) -> Listing<FindingView> {
  database.read(request, state => {
    rows = state.findings.all_by(it => it.unsupported_after).reversed()
    paging.listing(rows.page(wanted.from, wanted.limit, (key, row) => {
      if rulings.listed_by(state, key.0) == key { view(state, key.0, row) } else { none }
    }))
  })
}
