// The routes for votes.
import error
import json { Json }
import server/http { Created, Reply, Request, Response, SignedIn, Staff }
import server/verbs { Verbs }
import ./paging { Listing, Wanted }
import /src/access { MemberId }
import /src/corrections { CorrectionId }
import /src/questions { AnswerId }
import /src/state { database }
import /src/votes { Vote, VoteId, VoteKey }
import /src/worth { Direction }

pub fn add_routes(edit router: http.Router<Text>) {
  router.write("POST /answers/:id/votes", cast)
  router.read("GET /members/:id/votes-cast", list_cast)
  router.read("GET /members/:id/votes-received", list_received)
}

data NewVote is Json { direction: Direction }
data Receipt is Json { id: VoteId }

fn cast(caller: SignedIn<Text>, request: Request, id: Str, new: NewVote) -> Response {
  database.write(request, caller, (state, tx) => {
    vote_id = tx.new_id()
    votes.cast(edit state, vote_id, tx.user_id, id, new.direction, tx.now)
    Created(Receipt { id: vote_id }).respond()
  })
}

// Only moderators may see who cast a vote.
data VoteView is Json {
  id: VoteId,
  voter: MemberId,
  author: MemberId,
  answer: AnswerId,
  direction: Direction,
  cast_at: Moment,
  struck_by: CorrectionId?,
}

fn view(key: VoteKey, vote: Vote) -> VoteView {
  Vote { id, voter, answer, direction, cast_at, .. } = vote
  VoteView {
    id,
    voter,
    author: key.0,
    answer,
    direction,
    cast_at,
    struck_by: vote.strike?.correction,
  }
}

fn list_cast(_: Staff<Text>, request: Request, id: Str, wanted: Wanted) -> Listing<VoteView> {
  _ = error.found(database.members().get(id))
  database.read(request, state => {
    rows = state.votes.all_with_key(it => it.voter, id)
    paging.listing(rows.page(wanted.from, wanted.limit, (key, vote) => view(key, vote)))
  })
}

fn list_received(_: Staff<Text>, request: Request, id: Str, wanted: Wanted) -> Listing<VoteView> {
  _ = error.found(database.members().get(id))
  database.read(request, state => {
    rows = state.votes.all().under(id)
    paging.listing(rows.page(wanted.from, wanted.limit, (key, vote) => view(key, vote)))
  })
}
