// A slow, plain model of README.md's rules, which calls nothing of the service's. Where the service
// keeps struck votes and merged topics, this deletes them, as if they had never existed.
// Members and topics are numbers, and `time` counts the steps that have been taken.

pub data Vote { time: Int, day: Int, author: Int, points: Int, tags: List<Int> }
pub data Need { gained_at: Int, kept_at: Int, quorum: Int }

pub const to_edit = Need { gained_at: 50, kept_at: 30, quorum: 2 }
pub const to_close = Need { gained_at: 100, kept_at: 60, quorum: 3 }
pub const to_reopen = Need { gained_at: 150, kept_at: 90, quorum: 3 }

pub data Question { asked_with: List<Int>, tags: List<Int> }

// `question` is as it was before the decision.
pub data Decision { time: Int, day: Int, need: Need, question: Question, supporters: List<Int> }

pub data Model {
  parents: Map<Int, Int?> = Map(),
  questions: Map<Text, Question> = Map(),
  ever_tagged: List<Int> = [],
  votes: List<Vote> = [],
  decisions: List<Decision> = [],
}

pub const point = 32_768 * 730

// How many levels `topic` is above `tag`, if it's that tag or a broader topic.
pub fn Model.levels_up(self, tag: Int, topic: Int) -> Int? {
  if tag == topic { return 0 }
  (try @levels_up(try @parents[tag], topic)) + 1
}

data Credit { time: Int, day: Int, amount: Int }

fn Model.credits(self, member: Int, topic: Int) -> List<Credit> {
  @votes.filter(vote => vote.author == member).filter_map(vote => {
    nearest = try vote.tags.filter_map(tag => @levels_up(tag, topic)).min()
    Credit { time: vote.time, day: vote.day, amount: vote.points * 32_768 / 2.pow(nearest) }
  })
}

fn total(credits: [Credit], day: Int) -> Int {
  credits.sum(credit => credit.amount * max(730 - (day - credit.day), 0))
}

pub fn Model.score(self, member: Int, topic: Int, day: Int) -> Int {
  total(@credits(member, topic), day)
}

// Looks at the score at the start of every day and after every vote, up to the given moment.
pub fn Model.holds(self, member: Int, topic: Int, need: Need, day: Int, time: Int) -> Bool {
  credits = @credits(member, topic).filter(credit => credit.time < time)
  var is_held = false, seen = 0
  for today in 0..=day {
    loop {
      score = total(credits[..seen], today)
      if score >= need.gained_at * point { is_held = true }
      if score < need.kept_at * point { is_held = false }
      if credits.get(seen)?.day != today { break }
      seen += 1
    }
  }

  is_held
}

fn Model.covers(self, topic: Int, tags: [Int]) -> Bool {
  tags.any(tag => @levels_up(tag, topic) is not none)
}

pub fn Model.qualified(self, decision: Decision) -> List<Int> {
  Question { asked_with, tags } = decision.question
  subjects = @parents.keys().filter(topic => @covers(topic, tags) or @covers(topic, asked_with))
  decision.supporters.filter(member => {
    subjects.any(topic => @holds(member, topic, decision.need, decision.day, decision.time))
  })
}

pub fn Model.is_unused(self, topic: Int) -> Bool { not @covers(topic, @ever_tagged) }

pub fn Model.merge(edit self, source: Int, target: Int) {
  _ = @parents.swap_remove(source)
  for _, edit parent in @parents {
    if parent == source { parent = target }
  }

  @ever_tagged = renamed(@ever_tagged, source, target)
  for edit vote in @votes { vote.tags = renamed(vote.tags, source, target) }
  for _, edit question in @questions { question.rename(source, target) }
  for edit decision in @decisions { decision.question.rename(source, target) }
}

fn Question.rename(edit self, source: Int, target: Int) {
  (@asked_with, @tags) = (renamed(@asked_with, source, target), renamed(@tags, source, target))
}

fn renamed(tags: [Int], source: Int, target: Int) -> List<Int> {
  tags.map(tag => if tag == source { target } else { tag })
}

// A question as it's shown. A title or a body is none if its text has been lost.
pub data Wording { title: Text?, body: Text?, tags: List<Text>, is_closed: Bool }

// What a decision names.
pub data Change {
  title: Text? = none,
  body: Text? = none,
  tags: List<Text>? = none,
  is_closed: Bool? = none,
}

pub fn after_changes(asked: Wording, changes: [Change]) -> Wording {
  var wording = copy asked
  for change in changes {
    if change.title is some(title) { wording.title = title }
    if change.body is some(body) { wording.body = body }
    if change.tags is some(tags) { wording.tags = tags }
    if change.is_closed is some(is_closed) { wording.is_closed = is_closed }
  }

  wording
}
