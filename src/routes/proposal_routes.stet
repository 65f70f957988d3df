// The routes by which members use their privileges.
import error
import json { Json }
import server/http { Created, Reply, Request, Response, SignedIn }
import server/verbs { Verbs }
import ./paging { Listing, Wanted }
import ./ruling_routes { RulingView }
import /src/access { MemberId }
import /src/deciding
import /src/proposals { Action, Proposal, ProposalId, Reason, Status }
import /src/questions { QuestionId }
import /src/state { database, State }

pub fn add_routes(edit router: http.Router<Text>) {
  router.read("GET /questions/:id/proposals", list)
  router.read("GET /proposals/:id", show)

  // These replay every supporter's votes.
  router.with(http.Options { cpu: 1s }, group => {
    group.write("POST /questions/:id/proposals", propose)
    group.write("POST /proposals/:id/support", support)
  })
}

data DecisionView is Json { decided_at: Moment, qualified: List<MemberId> }

data ProposalView is Json {
  id: ProposalId,
  question: QuestionId,
  action: Action,
  reason: Text,
  status: Status,
  quorum: Int,
  supporters: List<MemberId>,
  decision: DecisionView?,
  ruling: RulingView??,
}

fn view(state: State, id: ProposalId, proposal: Proposal) -> ProposalView {
  ProposalView {
    id,
    question: proposal.question,
    action: proposal.action,
    reason: proposal.reason,
    status: proposals.status(state, proposal),
    quorum: proposal.privilege().quorum,
    supporters: proposal.supporters.keys(),
    decision: proposal.decision.map(it => DecisionView {
      decided_at: it.decided_at,
      qualified: it.qualified.keys(),
    }),
    ruling: ruling_routes.view_for(state, id),
  }
}

fn find(state: State, id: ProposalId) -> ProposalView {
  view(state, id, error.found(state.proposals.get(id)))
}

fn list(_: SignedIn<Text>, request: Request, id: Str, wanted: Wanted) -> Listing<ProposalView> {
  database.read(request, state => {
    if not state.questions.has(id) { fail error.not_found() }
    rows = state.proposals.all_with_key(it => it.question, id)
    paging.listing(rows.page(wanted.from, wanted.limit, (key, row) => view(state, key, row)))
  })
}

fn show(_: SignedIn<Text>, request: Request, id: Str) -> ProposalView {
  database.read(request, state => find(state, id))
}

data NewProposal is Json { action: Action, reason: Reason }

fn propose(caller: SignedIn<Text>, request: Request, id: Str, new: NewProposal) -> Response {
  database.write(request, caller, (state, tx) => {
    proposal_id = tx.new_id()
    deciding.propose(edit state, proposal_id, tx.user_id, id, new.action, new.reason, tx.now)
    Created(find(state, proposal_id)).respond()
  })
}

fn support(caller: SignedIn<Text>, request: Request, id: Str) -> Response {
  database.write(request, caller, (state, tx) => {
    deciding.support(edit state, id, tx.user_id, tx.now)
    http.json_of(200, find(state, id))
  })
}
