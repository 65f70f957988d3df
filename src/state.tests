// These break each rule in `State.rules` on purpose. The routes never do, so nothing else would
// notice if a rule were weakened.
import ./proposals { Decision }
import ./topics { Topic }
import ./votes { Strike }

const start = Moment.epoch()
const stamp = Stamp { day: 0, sequence: 1 }
const next = Stamp { day: 0, sequence: 2 }
const question = Question { author: "an", title: "题", body: "文", tags: ["math"], asked_at: start }

fn answer_by(author: Str) -> Answer {
  Answer { question: "question", author, body: "答", answered_at: start }
}

fn vote_by(voter: Str, answer: Str = "answer") -> Vote {
  Vote { id: "{voter} {answer}", voter, answer, direction: :up, tags: ["math"], cast_at: start }
}

fn closing(question_id: Str, qualified: [Text]) -> Proposal {
  Proposal {
    question: question_id,
    revision: 0,
    tags: ["math"],
    proposer: "an",
    action: :close,
    reason: "理由",
    supporters: Set.of(["an", "bo", "chen"]),
    decision: Decision { stamp, decided_at: start, qualified: Set.of(qualified) },
  }
}

// An has asked a question and answered it, and has had a vote from Bo.
fn community() -> State {
  var state = State {}
  state.questions.put("question", question)
  state.answers.put("answer", answer_by("an"))
  state.votes.put(("an", stamp), vote_by("bo"))
  state.proposals.put("past", closing("other", ["an", "bo", "chen"]))
  state
}

// Returns whether the rules let someone make this edit.
fn is_allowed_from(
  before: State,
  member: Str,
  make_edit: fn(edit State),
  role: Int = access.member_role,
) -> Bool {
  var after = copy before, tx = saved_state.fake_tx(member, start, role)
  make_edit(edit after)
  saved_state.run_rules(before, after, edit tx)
  tx.broken_rule is none
}

fn is_allowed(member: Str, make_edit: fn(edit State), role: Int = access.member_role) -> Bool {
  is_allowed_from(community(), member, make_edit, role)
}

test "only a moderator changes the topic tree" {
  role = each(access.member_role, access.moderator_role)
  expect is_allowed(
    "an",
    state => state.topics.put("math", Topic { name: "数学", parent: none }),
    role,
  ) == (role == access.moderator_role)
}

test "nobody posts in another member's name" {
  member = each("an", "bo")
  answer = answer_by("an")
  expect is_allowed(member, state => state.questions.put("new", question)) == (member == "an")
  expect is_allowed(member, state => state.answers.put("new", answer)) == (member == "an")
}

test "an answer keeps its author and its question" {
  answer = answer_by("an")
  expect is_allowed("an", state => state.answers.put("answer", Answer { ..answer, body: "新" }))
  expect not is_allowed("bo", state => state.answers.put("answer", answer_by("bo")))
  expect not is_allowed("an", state => state.answers.put("answer", Answer {
    ..answer,
    question: "other",
  }))

  expect not is_allowed("an", state => state.answers.remove("answer"))
}

fn may_cast(member: Str, vote: Vote, author: Str = "an") -> Bool {
  is_allowed(member, state => state.votes.put((author, next), vote))
}

test "a vote is the voter's own, and is for someone else" {
  expect may_cast("chen", vote_by("chen"))
  expect not may_cast("du", vote_by("chen"))
  expect not may_cast("an", vote_by("an"))
}

test "a vote goes to the answer's author, in the question's tags" {
  expect not may_cast("an", vote_by("an"), author: "du")
  expect not may_cast("chen", vote_by("chen"), author: "du")
  expect not may_cast("chen", vote_by("chen", answer: "nothing"))
  expect not may_cast("chen", Vote { ..vote_by("chen"), tags: ["math", "physics"] })
}

test "nobody votes twice on one answer" {
  expect not may_cast("bo", Vote { ..vote_by("bo"), id: "again", direction: :down })
}

test "a vote changes only when a moderator strikes it" {
  key: VoteKey = ("an", stamp)
  moderator = access.moderator_role
  struck = Vote { ..vote_by("bo"), strike: Strike { correction: "strike", stamp } }
  expect is_allowed("du", state => state.votes.put(key, struck), moderator)
  expect not is_allowed("bo", state => state.votes.put(key, struck))
  expect not is_allowed("du", state => state.votes.remove(key), moderator)
  expect not is_allowed(
    "du",
    state => state.votes.put(key, Vote { ..struck, direction: :down }),
    moderator,
  )
}

fn close_with(edit state: State, qualified: [Text]?) {
  state.questions.put("question", Question { ..question, is_closed: true, revision: 1 })
  if qualified is some(members) { state.proposals.put("new", closing("question", members)) }
}

test "a question changes only by a decision that has its quorum" {
  expect is_allowed("an", state => close_with(edit state, ["an", "bo", "chen"]))
  expect not is_allowed("an", state => close_with(edit state, ["an", "bo", "bo"]))
  expect not is_allowed("an", state => close_with(edit state, ["an", "bo", "stranger"]))
  expect not is_allowed("an", state => close_with(edit state, none), access.admin_role)
  expect not is_allowed("an", state => state.questions.remove("question"))
}

test "the record of a decision never changes" {
  expect not is_allowed("an", state => state.proposals.remove("past"), access.admin_role)
}

test "a member has quotas of 20,000 posts and 200,000 votes" {
  set_time_limit(120s)
  extra = each(0, 1)

  // An already has a question, an answer and a proposal, and Bo has a vote.
  may_post = is_allowed("an", state => {
    for i in 3..20_000 + extra { state.questions.put("{i}", question) }
  })

  var voted = community()
  for i in 2..200_000 + extra { voted.votes.put(("{i}", stamp), vote_by("bo", "{i}")) }
  voted.answers.put("last", answer_by("an"))
  may_vote =
    is_allowed_from(voted, "bo", state => state.votes.put(("an", next), vote_by("bo", "last")))

  expect may_post == (extra == 0) and may_vote == (extra == 0)
}
