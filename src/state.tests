// These break each rule in src/rules/ on purpose. The routes never do, so nothing else would
// notice if a rule were weakened. Each names the rule, since another might refuse the edit too.
import ./access { moderator_role }
import ./corrections { StruckVotes }
import ./proposals { Decision, Edit }
import ./rulings { Judgment, Verdict }
import ./topics { Merge, Topic }
import ./votes { Strike }
import ./worth { Direction }

const start = Moment.epoch()
const earlier = Stamp { day: 0, sequence: 1 }
const now = Stamp { day: 0, sequence: 2 }
const question = Question { author: "an", title: "题", body: "文", tags: ["math"], asked_at: start }

fn answer_by(author: Str) -> Answer {
  Answer { question: "question", author, body: "答", answered_at: start }
}

fn vote_by(voter: Str, answer: Str = "answer") -> Vote {
  Vote { id: "{voter} {answer}", voter, answer, direction: :up, tags: ["math"], cast_at: start }
}

const closing = Proposal {
  question: "question",
  revision: 0,
  tags: ["math"],
  proposer: "an",
  action: :close,
  reason: "理由",
  supporters: Set.of(["an", "bo"]),
  decision: none,
}

// The proposal once Chen has supported it too.
fn decided(
  take proposal: Proposal,
  qualified: [Text] = ["an", "bo", "chen"],
  stamp: Stamp = now,
) -> Proposal {
  proposal.supporters.add("chen")
  proposal.decision = Decision { stamp, decided_at: start, qualified: Set.of(qualified) }
  proposal
}

// An has asked a question, answered it and proposed to close it. Bo has voted for An, and agrees.
fn community() -> State {
  var state = State { latest: earlier }
  state.questions.put("question", question)
  state.answers.put("answer", answer_by("an"))
  state.votes.put(("an", earlier), vote_by("bo"))
  state.proposals.put("proposal", closing)
  state
}

// Returns the first rule that someone would break by making this edit, at the stamp `now`.
fn broken_from(before: State, member: Str, role: Int, make_edit: fn(edit State)) -> Text? {
  var after = copy before, tx = saved_state.fake_tx(member, start, role)
  after.latest = now
  make_edit(edit after)
  saved_state.run_rules(before, after, edit tx)
  tx.broken_rule.map(rule => "{rule.text()}")
}

fn broken_by(member: Str, make_edit: fn(edit State)) -> Text? {
  broken_from(community(), member, access.member_role, make_edit)
}

fn broken_by_moderator(make_edit: fn(edit State)) -> Text? {
  broken_from(community(), "du", moderator_role, make_edit)
}

test "only a moderator changes the topic tree" {
  topic = Topic { name: "物理", parent: none }
  expect broken_by_moderator(state => state.topics.put("physics", topic)) is none
  expect broken_by("an", state => state.topics.put("physics", topic))
    == "only a moderator changes the topic tree"
}

test "a topic moves only by a merge, which is final" {
  rule = "a topic moves only by a merge, which is final"
  root = Topic { name: "题", parent: none }
  merged = Topic { ..root, merge: Merge { into: "math", stamp: now } }
  (was, topic, is_fair) = each<(Topic?, Topic?, Bool)>(
    (root, merged, true),
    (root, Topic { ..root, parent: "math" }, false),
    (root, Topic { ..root, merge: Merge { into: "math", stamp: earlier } }, false),
    (root, none, false),
    (none, merged, false),
    (merged, root, false),
    (merged, Topic { ..root, merge: Merge { into: "physics", stamp: now } }, false),
  )

  var before = community()
  if was is some(row) { before.topics.put("topic", row) }
  broken = broken_from(before, "du", moderator_role, state => {
    if topic is some(row) { state.topics.put("topic", row) } else { state.topics.remove("topic") }
  })

  expect if is_fair { broken is none } else { broken == rule }
}

test "nobody posts in another member's name" {
  (member, rule) = each(("an", none), ("bo", some("nobody posts in another member's name")))
  expect broken_by(member, state => state.questions.put("new", question)) == rule
  expect broken_by(member, state => state.answers.put("new", answer_by("an"))) == rule
}

fn rewriting(member: Str, answer: Answer) -> Text? {
  broken_by(member, state => state.answers.put("answer", answer))
}

test "an answer keeps its author and its question" {
  rule = "an answer keeps its author and its question"
  expect rewriting("an", Answer { ..answer_by("an"), body: "新" }) is none
  expect rewriting("an", Answer { ..answer_by("an"), question: "other" }) == rule
  expect rewriting("bo", answer_by("bo")) == rule
  expect broken_by("an", state => state.answers.remove("answer")) == rule
}

fn casting(member: Str, vote: Vote, author: Str = "an") -> Text? {
  broken_by(member, state => state.votes.put((author, now), vote))
}

test "a vote is the voter's own, and is for someone else" {
  rule = "a vote is the voter's own, and is for someone else"
  expect casting("chen", vote_by("chen")) is none
  expect casting("du", vote_by("chen")) == rule
  expect casting("an", vote_by("an")) == rule
}

test "a vote goes to the answer's author, in the question's tags" {
  rule = "a vote goes to the answer's author, in the question's tags"
  expect casting("an", vote_by("an"), author: "du") == rule
  expect casting("chen", vote_by("chen"), author: "du") == rule
  expect casting("chen", vote_by("chen", answer: "nothing")) == rule
  expect casting("chen", Vote { ..vote_by("chen"), tags: ["math", "physics"] }) == rule
}

test "nobody votes twice on one answer" {
  expect casting("bo", Vote { ..vote_by("bo"), id: "again", direction: :down })
    == "nobody votes twice on one answer"
}

const struck = Vote { ..vote_by("bo"), strike: Strike { correction: "strike", stamp: now } }

fn strike_record(author: Text, stamp: Stamp = now) -> Correction {
  effect = StruckVotes { count: 1, authors: Set.of([author]) }
  Correction { stamp, moderator: "du", reason: "刷票", made_at: start, effect: :strike(effect) }
}

fn strike_as(edit state: State, vote: Vote, record: Correction = strike_record("an")) {
  state.votes.put(("an", earlier), vote)
  state.corrections.put("strike", record)
}

test "a vote changes only when a moderator strikes it" {
  rule = "a vote changes only once, when a moderator strikes it"
  expect broken_by_moderator(state => strike_as(edit state, struck)) is none
  expect broken_by("bo", state => strike_as(edit state, struck)) == rule
  expect broken_by_moderator(state => state.votes.remove(("an", earlier))) == rule
  expect broken_by_moderator(state => strike_as(edit state, Vote { ..struck, direction: :down }))
    == rule

  var after_strike = community()
  strike_as(edit after_strike, struck)
  expect broken_from(
    after_strike,
    "du",
    moderator_role,
    state => strike_as(edit state, vote_by("bo")),
  ) == rule
}

test "nobody strikes a down vote on their own answer" {
  rule = "nobody strikes a down vote on their own answer"
  (moderator, direction, broken) =
    each<(Str, Direction, Str?)>(("an", :down, rule), ("an", :up, none), ("du", :down, none))
  role = each(moderator_role, access.admin_role)
  var before = community()
  before.votes.put(("an", earlier), Vote { ..vote_by("bo"), direction })
  expect broken_from(before, moderator, role, state => {
    strike_as(edit state, Vote { ..struck, direction })
  }) == broken
}

fn proposing(member: Str, id: Str, proposal: Proposal) -> Text? {
  broken_by(member, state => state.proposals.put(id, proposal))
}

test "a proposal stays as it was made, and support is one's own" {
  rule = "a proposal stays as it was made, and support is one's own"
  new = Proposal { ..closing, supporters: Set.of(["an"]) }
  expect proposing("an", "new", new) is none
  expect proposing("an", "new", closing) == rule
  expect proposing("an", "new", Proposal { ..new, proposer: "bo" }) == rule
  expect proposing("an", "new", Proposal { ..new, tags: ["physics"] }) == rule
  expect proposing("an", "new", Proposal { ..new, revision: 1 }) == rule
  expect proposing("an", "new", Proposal { ..new, question: "nothing" }) == rule

  supported = Proposal { ..closing, supporters: Set.of(["an", "bo", "chen"]) }
  expect proposing("chen", "proposal", supported) is none
  expect proposing("an", "proposal", supported) == rule
  expect proposing("an", "proposal", Proposal { ..closing, action: :reopen }) == rule
  expect proposing("an", "proposal", Proposal { ..closing, tags: ["physics"] }) == rule
  expect proposing("an", "proposal", Proposal { ..closing, lost_tags: ["physics"] }) == rule
  expect broken_by("an", state => state.proposals.remove("proposal")) == rule
}

test "a new edit names only what it changes" {
  rule = "a new edit names only what it changes"
  var before = community()
  for name in ["math", "physics"] { before.topics.put(name, Topic { name, parent: none }) }
  merge = Merge { into: "math", stamp: earlier }
  before.topics.put("sums", Topic { name: "sums", parent: none, merge })
  all_new = Edit { title: "新", body: "新", tags: ["math", "physics"] }
  (change, broken) = each<(Edit, Str?)>(
    (all_new, none),
    (Edit { ..all_new, title: "题" }, rule),
    (Edit { ..all_new, body: "文" }, rule),
    (Edit { ..all_new, tags: ["math"] }, rule),
    (Edit { ..all_new, tags: ["sums", "math"] }, rule),
  )

  new = Proposal { ..closing, action: :revise(change), supporters: Set.of(["an"]) }
  expect broken_from(before, "an", access.member_role, state => state.proposals.put("new", new))
    == broken
}

const closed = Question { ..question, is_closed: true, revision: 1 }

// Chen gives the last support, and saves these.
fn deciding(proposal: Proposal, outcome: Question) -> Text? {
  var before = community()
  before.proposals.put("proposal", Proposal { ..closing, action: proposal.action })
  broken_from(before, "chen", access.member_role, state => {
    state.proposals.put("proposal", proposal)
    state.questions.put("question", outcome)
  })
}

test "a question changes only by a decision that has its quorum, or an undo" {
  rule = "a question changes only by a decision that has its quorum, or an undo"
  expect deciding(decided(closing), closed) is none
  expect deciding(decided(closing, ["an", "bo", "bo"]), closed) == rule
  expect deciding(decided(closing, ["an", "bo", "stranger"]), closed) == rule
  expect broken_by_moderator(state => state.questions.put("question", closed)) == rule
  expect broken_by("an", state => state.questions.remove("question")) == rule
}

test "a decision does just what was proposed" {
  rule = "a decision does just what was proposed"
  expect deciding(decided(closing), question) == rule
  expect deciding(decided(closing), Question { ..closed, is_closed: false }) == rule
  expect deciding(decided(closing), Question { ..closed, body: "新" }) == rule

  retitling =
    decided(Proposal { ..closing, action: :revise(Edit { title: "新", body: none, tags: none }) })
  retitled = Question { ..question, title: "新", revision: 1, size_before_edits: 6 }
  expect deciding(retitling, retitled) is none
  expect deciding(retitling, Question { ..retitled, title: "别的" }) == rule
  expect deciding(retitling, Question { ..retitled, tags: ["physics"] }) == rule
  expect deciding(retitling, Question { ..retitled, is_closed: true }) == rule
  expect deciding(retitling, Question { ..retitled, size_before_edits: none }) == rule
}

test "the record of a decision never changes" {
  var before = community()
  before.proposals.put("proposal", decided(closing, stamp: earlier))
  expect broken_from(before, "du", moderator_role, state => state.proposals.remove("proposal"))
    == "the record of a decision never changes"
}

test "nothing is backdated, or dated ahead" {
  rule = "nothing is backdated"
  wrong = each(earlier, Stamp { day: 0, sequence: 3 })
  expect broken_by("an", state => state.latest = Stamp { day: 0, sequence: 0 }) == rule
  expect broken_by_moderator(state => state.corrections.put("new", strike_record("an", wrong)))
    == rule

  misdated = Vote { ..struck, strike: Strike { correction: "strike", stamp: wrong } }
  expect broken_by_moderator(state => state.votes.put(("an", earlier), misdated)) == rule

  var unvoted = community()
  unvoted.votes.remove(("an", earlier))
  expect broken_from(
    unvoted,
    "bo",
    access.member_role,
    state => state.votes.put(("an", wrong), vote_by("bo")),
  ) == rule

  expect deciding(decided(closing, stamp: wrong), closed) == rule
}

test "an event is dated by the clock, unless that has been set back" {
  rule = "an event is dated by the clock"
  (last_day, day, broken) =
    each<(Int, Int, Str?)>((-5, 0, none), (-5, -1, rule), (0, 1, rule), (5, 5, none))
  before = State { latest: Stamp { day: last_day, sequence: 1 } }
  expect broken_from(before, "an", access.member_role, state => state.latest = Stamp {
    day,
    sequence: 2,
  }) == broken
}

test "a strike's record names everyone who lost a vote" {
  rule = "a strike's record names everyone who lost a vote"
  expect broken_by_moderator(state => strike_as(edit state, struck, strike_record("chen"))) == rule
  expect broken_by_moderator(state => state.votes.put(("an", earlier), struck)) == rule

  var recorded = community()
  recorded.corrections.put("strike", strike_record("an", earlier))
  expect broken_from(
    recorded,
    "du",
    moderator_role,
    state => state.votes.put(("an", earlier), struck),
  ) == rule
}

test "a correction is a moderator's, and is only ever marked as reviewed" {
  rule = "a correction is a moderator's, and is only ever marked as reviewed"
  expect broken_by("an", state => state.corrections.put("new", strike_record("an"))) == rule

  var before = community()
  record = strike_record("an", earlier)
  before.corrections.put("strike", record)
  (changed, broken) = each<(Correction?, Str?)>(
    (some(Correction { ..record, is_reviewed: true }), none),
    (some(Correction { ..strike_record("bo", earlier), is_reviewed: true }), some(rule)),
    (none, some(rule)),
  )

  expect broken_from(before, "", access.member_role, state => {
    if changed is some(row) {
      state.corrections.put("strike", row)
    } else {
      state.corrections.remove("strike")
    }
  }) == broken
}

const finding = Finding { correction: "strike", qualified: Set.of(["bo"]), has_quorum: false }

// A review has saved one finding.
fn broken_during_review(is_reviewed: Bool, make_edit: fn(edit State)) -> Text? {
  var before = community()
  before.corrections.put("strike", Correction { ..strike_record("an", earlier), is_reviewed })
  before.findings.put(("proposal", earlier), finding)
  broken_from(before, "du", moderator_role, make_edit)
}

test "a finding is never removed or changed" {
  rule = "a finding is never removed or changed"
  key: FindingKey = ("proposal", earlier)
  is_reviewed = each(false, true)
  expect broken_during_review(is_reviewed, state => state.findings.clear()) == rule
  expect broken_during_review(is_reviewed, state => state.findings = store.Table()) == rule
  expect broken_during_review(is_reviewed, state => state.findings.remove(key)) == rule
  for changed in [
    Finding { ..finding, has_quorum: true },
    Finding { ..finding, qualified: Set() },
  ] {
    expect broken_during_review(is_reviewed, state => state.findings.put(key, changed)) == rule
  }
}

test "a finding is added only while its correction is under review" {
  rule = "a finding is added only while its correction is under review"
  (correction, stamp, is_reviewed, broken) = each<(Str, Stamp, Bool, Str?)>(
    ("strike", earlier, false, none),
    ("strike", earlier, true, rule),
    ("strike", now, false, rule),
    ("nothing", earlier, false, rule),
  )

  expect broken_during_review(is_reviewed, state => {
    state.findings.put(("other", stamp), Finding { ..finding, correction })
  }) == broken
}

const upholding = Ruling {
  moderator: "du",
  verdict: :uphold,
  reason: "裁定",
  made_at: start,
  decisions: Set.of(["proposal"]),
}

// Wu's question was closed, and a review has found that decision short of support.
fn reviewed() -> State {
  var state = community()
  state.latest = now
  state.questions.put("question", Question { ..closed, author: "wu" })
  state.proposals.put("proposal", decided(closing, stamp: earlier))
  state.corrections.put("strike", Correction { ..strike_record("an", earlier), is_reviewed: true })
  state.findings.put(("proposal", earlier), finding)
  state
}

fn save_ruling(edit state: State, ruling: Ruling = upholding, id: Text = "ruling") {
  state.rulings.put(id, ruling)
  state.judgments.put("proposal", Judgment { ruling: id, verdict: ruling.verdict })
}

fn broken_after_review(make_edit: fn(edit State)) -> Text? {
  broken_from(reviewed(), "du", moderator_role, make_edit)
}

test "a ruling is final" {
  rule = "a ruling is final"
  var before = reviewed()
  save_ruling(edit before)
  expect broken_from(before, "du", moderator_role, state => state.rulings.clear()) == rule
  expect broken_from(before, "du", moderator_role, state => state.judgments.clear()) == rule
  expect broken_from(before, "du", moderator_role, state => save_ruling(edit state, id: "again"))
    == rule
}

test "a ruling judges just the decisions that it names" {
  rule = "a ruling judges just the decisions that it names"
  judgment = Judgment { ruling: "ruling", verdict: :uphold }
  expect broken_after_review(state => save_ruling(edit state)) is none
  expect broken_after_review(state => state.rulings.put("ruling", upholding)) == rule
  expect broken_after_review(state => state.judgments.put("proposal", judgment)) == rule
  expect broken_after_review(state => {
    save_ruling(edit state, Ruling { ..upholding, decisions: Set() })
  }) == rule
}

test "a decision is ruled on only while it lacks support" {
  var before = reviewed()
  match each(0..3) {
    0 => before.findings.clear()
    1 => before.findings.put(("proposal", now), Finding { ..finding, has_quorum: true })
    else => before.corrections.put("unreviewed", strike_record("an"))
  }

  expect broken_from(before, "du", moderator_role, state => save_ruling(edit state))
    == "a decision is ruled on only while it lacks support"
}

test "a ruling is by a moderator who had no part in its decisions" {
  (member, role, named) = each<(Str, Int, Str)>(
    ("du", access.member_role, "du"),
    ("du", moderator_role, "en"),
    ("an", access.admin_role, "an"),
    ("chen", moderator_role, "chen"),
    ("wu", moderator_role, "wu"),
  )

  expect broken_from(reviewed(), member, role, state => {
    save_ruling(edit state, Ruling { ..upholding, moderator: named })
  }) == "a ruling is by a moderator who had no part in its decisions"
}

const reopened = Question { ..question, author: "wu", revision: 2 }

fn undoing(make_edit: fn(edit State)) -> Text? {
  broken_after_review(state => {
    save_ruling(edit state, Ruling { ..upholding, verdict: :undo })
    state.questions.put("question", reopened)
    make_edit(edit state)
  })
}

test "an undo makes proposals lapse, and changes nobody's quota" {
  wrong = each(
    Question { ..reopened, revision: 1 },
    Question { ..reopened, title: "很长的题" },
    Question { ..reopened, author: "du" },
  )

  expect undoing(_ => {}) is none
  expect undoing(state => state.questions.put("question", wrong))
    == "an undo makes proposals lapse, and changes nobody's quota"
}

test "only an undo of one of its own decisions lets a ruling change a question" {
  (verdict, id) = each<(Verdict, Str)>((:uphold, "question"), (:undo, "other"))
  var before = reviewed()
  before.questions.put("other", Question { ..closed, author: "wu" })
  expect broken_from(before, "du", moderator_role, state => {
    save_ruling(edit state, Ruling { ..upholding, verdict })
    state.questions.put(id, reopened)
  }) == "a question changes only by a decision that has its quorum, or an undo"
}

test "a ruling changes no score, privilege or finding" {
  expect broken_after_review(state => {
    save_ruling(edit state)
    if each(false, true) {
      _ = state.new_stamp(start)
    } else {
      state.topics.put("physics", Topic { name: "物理", parent: none })
    }
  }) == "a ruling changes no score, privilege or finding"
}

const clearance = Clearance {
  moderator: "du",
  members: Set.of(["an", "bo"]),
  reason: "已核实",
  made_at: start,
}

test "a clearance is made by a moderator who isn't in it, and is never edited" {
  rule = "a clearance is made by a moderator who isn't in it, and is never edited"
  (member, role, named, id, broken) = each<(Str, Int, Str, Str, Str?)>(
    ("du", moderator_role, "du", "new", none),
    ("du", access.member_role, "du", "new", rule),
    ("du", moderator_role, "en", "new", rule),
    ("an", access.admin_role, "an", "new", rule),
    ("en", moderator_role, "en", "saved", rule),
  )

  var before = reviewed()
  before.clearances.put("saved", clearance)
  expect broken_from(before, member, role, state => {
    state.clearances.put(id, Clearance { ..clearance, moderator: named })
  }) == broken
}

test "only a moderator withdraws a clearance" {
  (role, broken) = each<(Int, Str?)>(
    (moderator_role, none),
    (access.member_role, "only a moderator withdraws a clearance"),
  )

  var before = reviewed()
  before.clearances.put("saved", clearance)
  expect broken_from(before, "an", role, state => state.clearances.remove("saved")) == broken
}

test "a clearance changes no score, privilege or decision" {
  // Each of these starts from a State in which no other rule would refuse the change.
  part = each("latest", "topics", "votes", "questions", "proposals", "findings", "rulings")
  var before = reviewed()
  before.clearances.put("saved", clearance)
  match part {
    "votes" => before.latest = earlier
    "questions" => before.questions.put("question", question)
    "proposals" => before.proposals.put("proposal", closing)
    "findings" => before.corrections.put("unreviewed", strike_record("an"))
    else => {}
  }

  expect broken_from(before, "du", moderator_role, state => {
    if each(false, true) {
      state.clearances.remove("saved")
    } else {
      state.clearances.put("new", clearance)
    }

    match part {
      "latest" => _ = state.new_stamp(start)
      "topics" => state.topics.put("physics", Topic { name: "物理", parent: none })
      "votes" => state.votes.put(("an", now), vote_by("du"))
      "questions" => state.questions.put("question", closed)
      "proposals" => _ = state.proposals.update("proposal", it => { it.supporters.add("du") })
      "findings" =>
        state.findings.put(("proposal", now), Finding { ..finding, correction: "unreviewed" })
      else => save_ruling(edit state)
    }
  }) == "a clearance changes no score, privilege or decision"
}

test "a member has quotas of 20,000 posts and 200,000 votes" {
  set_time_limit(120s)
  extra = each(0, 1)

  // An already has a question, an answer and a proposal, and Bo has a vote.
  by_posting = broken_by("an", state => {
    for i in 3..20_000 + extra { state.questions.put("{i}", question) }
  })

  var voted = community()
  for i in 2..200_000 + extra { voted.votes.put(("{i}", earlier), vote_by("bo", "{i}")) }
  voted.answers.put("last", answer_by("an"))
  by_voting = broken_from(voted, "bo", access.member_role, state => {
    state.votes.put(("an", now), vote_by("bo", "last"))
  })

  if extra == 0 {
    expect by_posting is none and by_voting is none
  } else {
    expect by_posting == "You have posted too much." and by_voting == "You have voted too much."
  }
}
