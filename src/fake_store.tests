// Saves changes as the store does, for tests that play on a State with no server.
import error
import server/saved_state
import ./access
import ./state { State }

// A broken rule is given by its message, or else by its name.
pub type Outcome = saved | refused(status: Int, code: Text) | broke_rule(Text)

// A change that fails or breaks a rule saves nothing.
pub fn save(
  edit state: State,
  member: Str,
  now: Moment,
  role: Int = access.member_role,
  change: fn(edit State) fails error.Error,
) -> Outcome {
  var after = copy state, tx = saved_state.fake_tx(member, now, role)
  change(edit after) catch e { return :refused(e.status, "{e.code}") }
  saved_state.run_rules(state, after, edit tx)
  if tx.broken_rule is some(rule) { return :broke_rule("{rule.text()}") }
  state = after
  :saved
}
