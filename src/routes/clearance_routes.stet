// The routes by which moderators clear the groups that they've checked.
import json { Json }
import server/http { Created, Reply, Request, Response, Staff }
import server/verbs { Verbs }
import ./paging { Listing, Wanted }
import /src/access { MemberId }
import /src/clearances { Clearance, ClearanceId }
import /src/proposals { Reason }
import /src/state { database }

pub fn add_routes(edit router: http.Router<Text>) {
  router.read("GET /clearances", list)
  router.write("POST /clearances", make)
  router.write("DELETE /clearances/:id", withdraw)
}

data ClearanceView is Json {
  id: ClearanceId,
  moderator: MemberId,
  members: List<MemberId>,
  reason: Text,
  made_at: Moment,
}

fn view(id: ClearanceId, clearance: Clearance) -> ClearanceView {
  Clearance { moderator, members, reason, made_at } = clearance
  ClearanceView { id, moderator, members: members.keys(), reason, made_at }
}

fn list(_: Staff<Text>, request: Request, wanted: Wanted) -> Listing<ClearanceView> {
  database.read(request, state => {
    newest_first = state.clearances.all().reversed()
    paging.listing(newest_first.page(wanted.from, wanted.limit, (id, row) => view(id, row)))
  })
}

type Group = List<MemberId>
  where 2 <= it.size <= 200 and Set.of(it).size == it.size, "must be 2 to 200 different ids"

data NewClearance is Json { members: Group, reason: Reason }

fn make(caller: Staff<Text>, request: Request, new: NewClearance) -> Response {
  database.write(request, caller, (state, tx) => {
    access.require_members(tx, new.members)
    id = tx.new_id()
    clearance = Clearance {
      moderator: tx.user_id,
      members: Set.of(new.members),
      reason: new.reason,
      made_at: tx.now,
    }

    clearances.make(edit state, id, clearance)
    Created(view(id, clearance)).respond()
  })
}

fn withdraw(caller: Staff<Text>, request: Request, id: Str) -> Response {
  database.write(request, caller, (state, _) => {
    clearances.withdraw(edit state, id)
    http.empty(204)
  })
}
