// The routes for the topic tree.
import error
import json { Json }
import unicode
import server/http { Created, Reply, Request, Response, SignedIn, Staff }
import server/verbs { Verbs }
import ./paging { Listing, Wanted }
import /src/state { database, State }
import /src/topics { Topic, TopicId }

pub fn add_routes(edit router: http.Router<Text>) {
  router.read("GET /topics", list)
  router.read("GET /topics/:id", show)
  router.read("GET /topics/named/:name*", show_by_name)
  router.write("POST /topics", create)
}

// `broader` starts with the topic's parent, and ends with its root.
data TopicView is Json { id: TopicId, name: Text, broader: List<TopicId> }

// A merged topic is shown as the one that it went into.
fn view(state: State, id: TopicId) -> TopicView {
  path = topics.path(state.topics, id, state.latest)
  TopicView { id: path[0], name: topics.stored(state.topics, path[0]).name, broader: path[1..] }
}

fn list(_: SignedIn<Text>, request: Request, wanted: Wanted) -> Listing<TopicView> {
  database.read(request, state => {
    rows = state.topics.all()
    paging.listing(rows.page(wanted.from, wanted.limit, (id, topic) => {
      if topic.merge is none { view(state, id) } else { none }
    }))
  })
}

fn show(_: SignedIn<Text>, request: Request, id: Str) -> TopicView {
  database.read(request, state => {
    if not state.topics.has(id) { fail error.not_found() }
    view(state, id)
  })
}

fn show_by_name(_: SignedIn<Text>, request: Request, name: http.WithSlashes) -> TopicView {
  database.read(request, state => {
    view(state, error.found(topics.find_by_name(state.topics, name.text)))
  })
}

// Saved topics may have names from before these rules, so they aren't part of `topics.Name`.
type NewName = topics.Name
  where is_visible(it) and fits_in_path(it),
    "can't have a control or format character, or be one that a path can't carry, such as .."

fn is_visible(name: Str) -> Bool {
  name.chars.all(c => unicode.category(c) is not :control | :format)
}

const path_separators = ascii_set(`/\;`)

// server/http refuses a path that a proxy might take for another, even if it's percent-encoded. It
// also matches no parameter that's just the replacement character.
fn fits_in_path(name: Str) -> Bool {
  name != "\u{fffd}" and not name.split_in(path_separators).any(part => part == "." or part == "..")
}

data NewTopic is Json { name: NewName, parent: TopicId? }

fn create(caller: Staff<Text>, request: Request, new: NewTopic) -> Response {
  database.write(request, caller, (state, tx) => {
    id = tx.new_id()
    topics.add(edit state.topics, id, Topic { name: new.name, parent: new.parent })
    Created(view(state, id)).respond()
  })
}
