// Plays random histories on the service's State and on the model, and compares every score,
// privilege, decision and review.
import error
import random
import tasks
import ./corrections { Order }
import ./deciding
import ./fake_store { Outcome }
import ./model { Model, Need }
import ./privileges { Privilege }
import ./proposals { Action, Edit }
import ./questions { Answer, Question }
import ./topics { Topic }
import ./votes

const member_count = 4
const topic_count = 6

// What a correction should have found: the qualified supporters of each decision that it changed.
data Expected { correction: Text, qualified: Map<Text, List<Text>>, is_of_unused_topic: Bool }

type World {
  rng: random.Rng,
  state: State = State {},
  model: Model = Model {},
  expected: List<Expected> = [],
  moved: List<Text> = [],  // the questions whose tags have been edited
  day: Int = 0,
  time: Int = 0,
}

fn World.now(self) -> Moment { Moment.epoch() + 24h * @day }

fn World.order(self) -> Order {
  Order { id: id_at(@time), moderator: "m", reason: "why", now: @now() }
}

fn id_at(time: Int) -> Text { time.zero_pad(4) }
fn names(numbers: [Int]) -> List<Text> { numbers.map(number => "{number}") }

fn World.some_topic(edit self) -> Int {
  live = @model.parents.keys()
  live[@rng.below(live.size)]
}

fn World.some_parent(edit self) -> Int? {
  if @model.parents.is_empty() or @rng.below(4) == 0 { none } else { @some_topic() }
}

fn World.add_topic(edit self, parent: Int?) -> Int {
  number = @state.topics.size()
  topics.add(edit @state.topics, "{number}", Topic {
    name: "{number}",
    parent: parent.map(it => "{it}"),
  })

  @model.parents[number] = parent
  number
}

fn World.some_tags(edit self) -> List<Int> {
  var tags = List<Int>()
  for _ in 0..=@rng.below(3) { tags.push(@some_topic()) }
  tags
}

// Returns the id of a question that has been moved, or of a new one.
fn World.some_question(edit self, is_closed: Bool) -> Text {
  moved = @moved.filter(id => questions.stored(@state, id).is_closed == is_closed)
  if not moved.is_empty() and @rng.chance(0.5) { return moved[@rng.below(moved.size)] }

  (id, tags) = (id_at(@time), @some_tags())
  question = Question {
    author: "asker",
    title: "t",
    body: "b",
    tags: names(tags),
    asked_at: @now(),
    is_closed,
  }

  questions.ask(edit @state, id, question)
  @model.questions[id] = model.Question { asked_with: tags, tags }
  @model.ever_tagged += tags
  id
}

fn World.vote(edit self) {
  id = id_at(@time)
  question = @some_question(is_closed: false)
  author = @rng.below(member_count)
  is_up = @rng.below(5) > 0
  answer = Answer { question, author: "{author}", body: "b", answered_at: @now() }
  questions.add_answer(edit @state, id, answer)
  votes.cast(edit @state, id, "voter", id, if is_up { :up } else { :down }, @now())
  @model.votes.push(model.Vote {
    time: @time,
    day: @day,
    author,
    points: if is_up { 10 } else { -2 },
    tags: @model.questions[question].tags,
  })
}

fn need_for(privilege: Privilege) -> Need {
  match privilege {
    :editing => model.to_edit
    :closing => model.to_close
    :reopening => model.to_reopen
  }
}

// Everyone tries to support a proposal in turn, until it's decided.
fn World.decide(edit self) {
  id = id_at(@time)
  privilege = Privilege.all[@rng.below(3)]
  new_tags: List<Int>? = if privilege is :editing and @rng.chance(0.7) {
    @some_tags()
  } else {
    none
  }

  action: Action = match privilege {
    :editing => :revise(Edit { title: id, body: none, tags: new_tags.map(tags => names(tags)) })
    :closing => :close
    :reopening => :reopen
  }

  question = @some_question(is_closed: privilege is :reopening)
  revision = questions.stored(@state, question).revision
  need = need_for(privilege)
  var decision = model.Decision {
    time: @time,
    day: @day,
    need,
    question: @model.questions[question],
    supporters: [],
  }

  for member in 0..member_count {
    is_qualified = @model.qualified(model.Decision { ..decision, supporters: [member] }) == [member]
    expect @support(id, "{member}", question, action)
      == if is_qualified { :saved } else { :refused(403, "not_qualified") }
    if is_qualified { decision.supporters.push(member) }
    is_decided = decision.supporters.size == need.quorum
    expect (questions.stored(@state, question).revision == revision + 1) == is_decided
    if not is_decided { continue }

    if new_tags is some(tags) {
      @model.questions[question].tags = tags
      @model.ever_tagged += tags
      @moved.push_unique(question)
    }

    return @model.decisions.push(decision)
  }
}

// The first to support a proposal makes it.
fn World.support(edit self, id: Text, member: Text, question: Text, action: Action) -> Outcome {
  now = @now()
  fake_store.save(edit @state, member, now, draft => if draft.proposals.has(id) {
    deciding.support(edit draft, id, member, now)
  } else {
    deciding.propose(edit draft, id, member, question, action, "why", now)
  })
}

fn World.strike(edit self) {
  var ids = List<Text>()
  before = copy @model
  for _ in 0..min(@model.votes.size, 1 + @rng.below(6)) {
    ids.push(id_at(@model.votes.remove(@rng.below(@model.votes.size)).time))
  }

  if ids.is_empty() { return }
  corrections.strike_votes(edit @state, @order(), ids)
  @expect_review(before, is_of_unused_topic: false)
}

// Its narrower topic, if it has one, may be used after the merge and before the review.
fn World.merge_new_topic(edit self) {
  source = @add_topic(@some_parent())
  if @rng.chance(0.3) { _ = @add_topic(source) }
  @merge(source)
}

fn World.merge(edit self, source: Int) {
  target = @some_topic()
  if @model.levels_up(target, source) is not none {
    expect corrections.merge_topics(
      edit @state,
      @order(),
      "{source}",
      "{target}",
    ) fails error.Error { status: 409, .. }
    return
  }

  before = copy @model
  @model.merge(source, target)
  corrections.merge_topics(edit @state, @order(), "{source}", "{target}")
  @expect_review(before, before.is_unused(source))
}

fn World.expect_review(edit self, before: Model, is_of_unused_topic: Bool) {
  var qualified = Map<Text, List<Text>>()
  for i, decision in @model.decisions {
    left = @model.qualified(decision)
    if left != before.qualified(before.decisions[i]) {
      qualified[id_at(decision.time)] = names(left)
    }
  }

  @expected.push(Expected { correction: id_at(@time), qualified, is_of_unused_topic })
}

fn World.compare_standings(self) {
  at = @state.latest.next(@now())
  for member in 0..member_count {
    earned = reputation.of(@state, "{member}", at)
    expect earned.standings.keys().all(topic => names(@model.parents.keys()).has(topic))
    for topic, _ in @model.parents {
      expect earned.score("{topic}") == @model.score(member, topic, @day)
      for privilege in Privilege.all {
        expect earned.qualified(privilege, [["{topic}"]], at)
          == @model.holds(member, topic, need_for(privilege), @day, @time + 1)
      }
    }
  }
}

// The reviews run after everything else, newest first and in small batches, to show that none of
// that matters. Returns how many decisions are unsupported in the end.
fn World.compare_reviews(edit self) -> Int {
  for Expected { correction, qualified, is_of_unused_topic } in copy @expected.reversed() {
    // A batch of one would end at the first decision whose supporters' votes had to be replayed.
    if is_of_unused_topic { expect examine(@state, correction, none, 1).last is none }

    var found = Map<Text, List<Text>>(), after: Text? = none
    while not corrections.stored(@state, correction).is_reviewed {
      batch = examine(@state, correction, after, 3)
      for ((id, _), finding) in batch.findings { found[id] = finding.qualified.keys().sorted() }
      save(edit @state, correction, batch)
      after = batch.last
    }

    expect found == qualified
  }

  @model.decisions.count(decision => {
    is_unsupported = @model.qualified(decision).size < decision.need.quorum
    expect (shortfall(@state, id_at(decision.time)) is not none) == is_unsupported
    is_unsupported
  })
}

// Returns how many decisions were made, and how many of them ended up unsupported.
fn play(seed: u64) -> (Int, Int) {
  var world = World { rng: random.new(seed) }
  for _ in 0..topic_count { _ = world.add_topic(world.some_parent()) }
  for time in 0..300 {
    world.time = time
    match world.rng.below(100) {
      0 => world.merge(world.some_topic())
      1..=2 => world.strike()
      3 => world.day += world.rng.below(400)
      4..=9 => world.day += world.rng.below(10)
      10..=24 => world.decide()
      25 => world.merge_new_topic()
      else => world.vote()
    }
  }

  world.compare_standings()
  (world.model.decisions.size, world.compare_reviews())
}

test "the service agrees with the model" (seed: u64) {
  set_time_limit(120s)
  _ = play(seed)
}

test "the random histories have both supported and unsupported decisions" {
  var made = 0, unsupported = 0
  for seed in 0..20 {
    counts = play(u64(seed))
    made += counts.0
    unsupported += counts.1
  }

  expect unsupported >= 10 and made - unsupported >= 10
}

// An and Bo have five votes each in "数学", which are called "an0" and so on, and make these edits.
fn community_with(edits: [Edit], reason: Text) -> State {
  var state = State {}
  now = Moment.epoch()
  for name in ["数学", "代数", "物理"] {
    parent: Text? = if name == "代数" { "数学" } else { none }
    topics.add(edit state.topics, name, Topic { name, parent })
  }

  question = Question { author: "asker", title: "t", body: "b", tags: ["数学"], asked_at: now }
  questions.ask(edit state, "q", question)
  for author in ["an", "bo"] {
    for i in 0..5 {
      id = "{author}{i}"
      questions.add_answer(edit state, id, Answer {
        question: "q",
        author,
        body: "b",
        answered_at: now,
      })

      votes.cast(edit state, id, "voter", id, :up, now)
    }
  }

  for i, change in edits {
    id = id_at(i)
    questions.ask(edit state, id, Question { ..question, tags: ["代数"] })
    deciding.propose(edit state, id, "an", id, :revise(change), reason, now)
    deciding.support(edit state, id, "bo", now)
  }

  state
}

fn findings_within(memory: Int, state: State, correction: Text) -> Int {
  tasks.isolated(limits: tasks.Limits { memory }, () => {
    examine(state, correction, none, 10_000).findings.count(((_, it)) => not it.has_quorum)
  })
}

test "a strike's review of 18 MB of edits fits in 4 MB" {
  rewrite = Edit { title: none, body: "文".repeat(20_000), tags: none }
  var state = community_with(List.filled(300, rewrite), "why")
  order = Order { id: "strike", moderator: "m", reason: "why", now: Moment.epoch() }
  corrections.strike_votes(edit state, order, ["an0"])
  expect findings_within(4 << 20, state, "strike") == 300
}

// Any text of up to `most` characters. This character takes the most bytes.
fn some_text(edit rng: random.Rng, most: Size) -> Text {
  "𠮷".repeat([1, rng.between(1, most), most][rng.below(3)])
}

// Members choose what they write, so a review's memory mustn't depend on it.
test "whatever the edits say, a review needs under 2 KB for each" (seed: u32, is_merge: Bool) {
  var rng = random.new(seed)
  title = some_text(edit rng, 150)
  body = some_text(edit rng, 20_000)
  reason = some_text(edit rng, 500)
  var state = community_with(List.filled(200, Edit { title, body, tags: none }), reason)
  order = Order { id: "correction", moderator: "m", reason, now: Moment.epoch() }
  if is_merge {
    corrections.merge_topics(edit state, order, "代数", "物理")
  } else {
    corrections.strike_votes(edit state, order, ["an0"])
  }

  // The rest is for the one proposal that's being read, and the replays.
  expect findings_within(200 * 2_000 + 200_000, state, "correction") == 200
}
