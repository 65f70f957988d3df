// The routes by which moderators rule on the decisions that lost their support.
import json { Json }
import server/http { Created, Reply, Request, Response, Staff }
import server/verbs { Verbs }
import ./paging { Listing, Wanted }
import ./question_routes { QuestionView }
import /src/access { MemberId }
import /src/proposals { ProposalId, Reason }
import /src/rulings { Ruling, RulingId, Verdict }
import /src/state { database, State }
import /src/undoing

pub fn add_routes(edit router: http.Router<Text>) {
  router.read("GET /rulings", list)
  router.read("GET /proposals/:id/if-undone", show_if_undone)
  router.with(http.Options { cpu: 1s }, group => group.write("POST /rulings", make))
}

// `decisions` is left out where the ruling is shown as part of one of them.
pub data RulingView is Json {
  id: RulingId,
  moderator: MemberId,
  verdict: Verdict,
  reason: Text,
  made_at: Moment,
  decisions: List<ProposalId>?,
}

fn brief_view(id: RulingId, ruling: Ruling) -> RulingView {
  Ruling { moderator, verdict, reason, made_at, .. } = ruling
  RulingView { id, moderator, verdict, reason, made_at, decisions: none }
}

fn view(id: RulingId, ruling: Ruling) -> RulingView {
  RulingView { ..brief_view(id, ruling), decisions: ruling.decisions.keys() }
}

// Returns the ruling on a proposal, or else what's written as null.
pub fn view_for(state: State, proposal: ProposalId) -> RulingView?? {
  id = state.judgments.get(proposal)?.ruling else return some(none)
  some(state.rulings.read(id, it => brief_view(id, it)) else panic("a ruling is never removed"))
}

fn list(_: Staff<Text>, request: Request, wanted: Wanted) -> Listing<RulingView> {
  database.read(request, state => {
    newest_first = state.rulings.all().reversed()
    paging.listing(newest_first.page(wanted.from, wanted.limit, (id, row) => view(id, row)))
  })
}

fn show_if_undone(_: Staff<Text>, request: Request, id: Str) -> QuestionView {
  database.read(request, state => {
    rulings.require_listed(state, id)
    question = proposals.stored(state, id).question
    question_routes.view(state, question, undoing.without(state, question, Set.of([id])))
  })
}

type ProposalIds = List<ProposalId> where 1 <= it.size <= 200
data NewRuling is Json { decisions: ProposalIds, verdict: Verdict, reason: Reason }

fn make(caller: Staff<Text>, request: Request, new: NewRuling) -> Response {
  database.write(request, caller, (state, tx) => {
    id = tx.new_id()
    ruling = Ruling {
      moderator: tx.user_id,
      verdict: new.verdict,
      reason: new.reason,
      made_at: tx.now,
      decisions: Set.of(new.decisions),
    }

    rulings.make(edit state, id, ruling)
    Created(view(id, ruling)).respond()
  })
}
