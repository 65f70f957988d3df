// Trims a new edit to the parts that it changes.
import error
import ./proposals { Edit }
import ./questions { Question }
import ./state { State }
import ./topics

// A form sends back the parts that it leaves alone, and those mustn't outlast an undo of the edit
// that set them. Tags are compared as they're shown, since different ids can stand for one topic.
pub fn trimmed(state: State, question: Question, take change: Edit) -> Edit {
  if change.title == question.title { change.title = none }
  if change.body == question.body { change.body = none }
  if change.tags is some(tags) {
    topics.require_all_known(state.topics, tags)
    shown = topics.resolve_all(state.topics, question.tags, state.latest)
    if topics.resolve_all(state.topics, tags, state.latest) == shown { change.tags = none }
  }

  if change.title is none and change.body is none and change.tags is none {
    fail error.bad_request("the edit changes nothing", code: "no_change")
  }

  change
}
