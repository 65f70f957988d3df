// Plays random decisions, strikes and rulings on the service's State, and compares each refusal and
// each question with the model's, which applies its decisions from the start.
import random
import ./corrections { Order }
import ./deciding
import ./fake_store { Outcome }
import ./model { Change, Wording }
import ./proposals { Action, Decision, Edit }
import ./questions { Answer, Question }
import ./topics { Topic }
import ./votes

const now = Moment.epoch()
const experts: List<Text> = ["an", "bo", "cy", "di", "en"]
const everyone: List<Text> = experts + ["wu", "admin"]
const askers: List<Text> = ["wu", "an"]  // A question's id is its asker's.

data Made {
  id: Text,
  question: Text,
  change: Change,
  supporters: List<Text>,
  lacks_support: Bool = false,
  verdict: Verdict? = none,
}

type World {
  rng: random.Rng,
  state: State = State {},
  asked: Map<Text, Wording> = Map(),
  made: List<Made> = [],
  unreviewed: List<Text> = [],
  outcomes: Set<Outcome> = Set(),
  last_id: Int = 0,
}

fn World.new_id(edit self) -> Text {
  @last_id += 1
  @last_id.zero_pad(4)
}

fn World.praise(edit self, author: Text) {
  id = @new_id()
  answer = Answer { question: "voted on", author, body: "答", answered_at: now }
  questions.add_answer(edit @state, id, answer)
  votes.cast(edit @state, id, "voter", id, :up, now)
}

fn new_world(seed: u64) -> World {
  var world = World { rng: random.new(seed) }
  for name in ["根", "甲", "乙"] {
    parent: Text? = if name == "根" { none } else { "根" }
    topics.add(edit world.state.topics, name, Topic { name, parent })
  }

  question = Question { author: "wu", title: "原题", body: "原文", tags: ["根"], asked_at: now }
  questions.ask(edit world.state, "voted on", question)
  for author in askers {
    questions.ask(edit world.state, author, Question { ..question, author })
    world.asked[author] = Wording { title: "原题", body: "原文", tags: ["根"], is_closed: false }
  }

  for author in experts {
    for _ in 0..15 { world.praise(author) }
  }

  world
}

fn World.expected(self, question: Text, undone: [Text]) -> Wording {
  standing =
    @made.filter(it => it.question == question and it.verdict != :undo and not undone.has(it.id))
  model.after_changes(@asked[question], standing.map(it => it.change))
}

fn World.some_change(edit self, question: Text, mark: Text) -> (Action, Change) {
  was = @expected(question, [])
  parts = @rng.below(12)
  if parts is not 1..=7 {
    return (if was.is_closed { :reopen } else { :close }, Change { is_closed: not was.is_closed })
  }

  var change = Change {}
  if (parts & 1) != 0 { change.title = "题{mark}" }
  if (parts & 2) != 0 { change.body = "文{mark}" }
  if (parts & 4) != 0 {
    change.tags = [if was.tags == ["甲"] { "乙" } else { "甲" }]
  }

  // A form also sends back what's unchanged.
  var sent = Edit { title: change.title, body: change.body, tags: change.tags }
  if sent.title is none and @rng.chance(0.5) { sent.title = was.title }
  if sent.body is none and @rng.chance(0.5) { sent.body = was.body }
  if sent.tags is none and @rng.chance(0.5) { sent.tags = was.tags + was.tags[..@rng.below(2)] }
  (:revise(sent), change)
}

fn World.decide(edit self) {
  (id, question) = (@new_id(), askers[@rng.below(2)])
  (action, change) = @some_change(question, id)
  supporters = @rng.sample(experts, if action is :revise(_) { 2 } else { 3 })
  for i, member in supporters {
    outcome = fake_store.save(edit @state, member, now, draft => if i == 0 {
      deciding.propose(edit draft, id, member, question, action, "理由", now)
    } else {
      deciding.support(edit draft, id, member, now)
    })

    expect outcome == :saved
  }

  @made.push(Made { id, question, change, supporters })
}

// Leaves the decisions so far as the oldest builds saved them.
fn World.forget_first_texts(edit self) {
  for made in @made {
    var proposal = proposals.stored(@state, made.id)
    proposal.decision =
      proposal.decision.map(it => Decision { ..it, asked_title: none, asked_body: none })
    @state.proposals.put(made.id, proposal)
    expect @state.questions.update(made.question, it => { it.size_before_edits = none })
    if made.change.title is not none { @asked[made.question].title = none }
    if made.change.body is not none { @asked[made.question].body = none }
  }
}

// Takes all of a member's votes, and then gives them as many new ones.
fn World.strike(edit self) {
  (id, member) = (@new_id(), experts[@rng.below(experts.size)])
  ids = @state.votes.all().under(member).values().map(vote => vote.id)
  corrections.strike_votes(edit @state, Order { id, moderator: "admin", reason: "刷票", now }, ids)
  @unreviewed.push(id)
  for _ in 0..15 { @praise(member) }
  for edit made in @made {
    if made.supporters.has(member) { made.lacks_support = true }
  }
}

// The newest goes first, so an earlier correction can be the only one that's waiting.
fn World.review(edit self) {
  id = @unreviewed.pop() else return
  review.save(edit @state, id, review.examine(@state, id, none, 1_000))
}

fn World.expected_outcome(self, moderator: Text, verdict: Verdict, chosen: [Made]) -> Outcome {
  ids = chosen.map(it => it.id)
  if not @unreviewed.is_empty() { return :refused(409, "review_running") }
  if chosen.any(it => not it.lacks_support or it.verdict is not none) {
    return :refused(409, "not_listed")
  }

  if chosen.any(it => it.supporters.has(moderator) or it.question == moderator) {
    return :refused(403, "own_decision")
  }

  outcomes = askers.map(question => @expected(question, ids))
  if verdict is :undo and outcomes.any(it => it.title is none or it.body is none) {
    return :refused(409, "text_lost")
  }

  :saved
}

fn World.rule(edit self) {
  takes_any = @rng.chance(0.2)
  candidates = @made.filter(it => takes_any or it.lacks_support and it.verdict is none)
  if candidates.is_empty() { return }

  chosen = @rng.sample(candidates, min(candidates.size, 1 + @rng.below(3)))
  moderator = if @rng.chance(0.5) { "admin" } else { everyone[@rng.below(everyone.size)] }
  verdict: Verdict = if @rng.chance(0.8) { :undo } else { :uphold }
  decisions = Set.of(chosen.map(it => it.id))
  ruling = Ruling { moderator, verdict, reason: "裁定", made_at: now, decisions }
  (id, before) = (@new_id(), copy @state)
  outcome = fake_store.save(edit @state, moderator, now, access.moderator_role, draft => {
    make(edit draft, id, ruling)
  })

  expect outcome == @expected_outcome(moderator, verdict, chosen)
  @outcomes.add(outcome)
  if outcome != :saved { return }

  for edit made in @made {
    if decisions.has(made.id) { made.verdict = verdict }
  }

  for id_asked in askers {
    (was, question) = (questions.stored(before, id_asked), questions.stored(@state, id_asked))
    expect question.posted_size() == was.posted_size()
    expect (question.revision > was.revision)
      == (verdict is :undo and chosen.any(it => it.question == id_asked))
  }
}

// Returns how the rulings ended.
fn play(seed: u64, old_decisions: Size) -> Set<Outcome> {
  var world = new_world(seed)
  for _ in 0..old_decisions { world.decide() }
  world.forget_first_texts()
  for _ in 0..60 {
    match world.rng.below(10) {
      0 => world.strike()
      1..=2 => world.review()
      3..=5 => world.decide()
      else => world.rule()
    }

    for id in askers {
      Question { title, body, tags, is_closed, .. } = questions.stored(world.state, id)
      expect Wording { title, body, tags, is_closed } == world.expected(id, [])
    }
  }

  world.outcomes
}

test "every question and every ruling's outcome agree with the model" (seed: u64, is_old: Bool) {
  set_time_limit(120s)
  _ = play(seed, if is_old { 5 } else { 0 })
}

test "the random rulings end in every way" {
  var outcomes = Set<Outcome>()
  for seed in 0..10 { outcomes.add_all(play(u64(seed), 5)) }
  expect outcomes == Set.of([
    Outcome.saved,
    :refused(409, "review_running"),
    :refused(409, "not_listed"),
    :refused(403, "own_decision"),
    :refused(409, "text_lost"),
  ])
}
