// The routes for the topic tree.
import error
import json { Json }
import server/http { Created, Reply, Request, Response, SignedIn, Staff }
import server/verbs { Verbs }
import ./paging { Listing, Wanted }
import /src/state { database, State }
import /src/topics { Topic, TopicId }

pub fn add_routes(edit router: http.Router<Text>) {
  router.read("GET /topics", list)
  router.read("GET /topics/:id", show)
  router.read("GET /topics/named/:name*", show_by_name)
  router.write("POST /topics", create)
}

// `broader` starts with the topic's parent, and ends with its root.
data TopicView is Json { id: TopicId, name: Text, broader: List<TopicId> }

// A merged topic is shown as the one that it went into.
fn view(state: State, id: TopicId) -> TopicView {
  path = topics.path(state.topics, id, state.latest)
  TopicView { id: path[0], name: topics.stored(state.topics, path[0]).name, broader: path[1..] }
}

fn list(_: SignedIn<Text>, request: Request, wanted: Wanted) -> Listing<TopicView> {
  database.read(request, state => {
    rows = state.topics.all()
    paging.listing(rows.page(wanted.from, wanted.limit, (id, topic) => {
      if topic.merge is none { view(state, id) } else { none }
    }))
  })
}

fn show(_: SignedIn<Text>, request: Request, id: Str) -> TopicView {
  database.read(request, state => {
    if not state.topics.has(id) { fail error.not_found() }
    view(state, id)
  })
}

fn show_by_name(_: SignedIn<Text>, request: Request, name: http.WithSlashes) -> TopicView {
  database.read(request, state => {
    view(state, error.found(topics.find_by_name(state.topics, name.text)))
  })
}

data NewTopic is Json { name: topics.Name, parent: TopicId? }

fn create(caller: Staff<Text>, request: Request, new: NewTopic) -> Response {
  database.write(request, caller, (state, tx) => {
    id = tx.new_id()
    topics.add(edit state.topics, id, Topic { name: new.name, parent: new.parent })
    Created(view(state, id)).respond()
  })
}
