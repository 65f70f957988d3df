// A scene's members by name, with a topic and a question for them to act on. Where a step takes
// several names, they're separated by spaces.
import json
import server/scenarios { Reply }
import ./scene { Person, created, log_in, sign_up, with_server }

pub data Community {
  admin: Person,
  math: Text,
  asker: Person,
  question: Text,
  people: Map<Text, Person>,
  answers: Map<Text, Text> = Map(),  // the answer of each member's that `vote` goes to
}

// Its one member has asked `question` in 数学, with the title 原题 and the body 原文.
pub fn Community.new(name: Str) -> Community {
  (admin, asker) = (log_in("admin"), sign_up(name))
  math = admin.add_topic("数学")
  question = created(asker.try_question("原题", "原文", [math]))
  Community { admin, math, asker, question, people: Map.of_pairs([(name, asker)]) }
}

// Wu has asked the question, and An, Bo, Cy, Di, En and Fu hold every privilege in 数学.
pub fn with_experts(play: fn(edit Community)) {
  with_server(() => {
    var community = Community("wu")
    community.admit("an bo cy di en fu")
    community.endorse("an bo cy di en fu", 15)
    play(edit community)
  })
}

pub fn Community.admit(edit self, names: Str) {
  for name in names.words() { @people[name] = sign_up(name) }
}

pub fn Community.members(self, names: Str) -> List<Person> {
  names.words().map(name => @people[name])
}

pub fn Community.ids(self, names: Str) -> List<Text> { @members(names).map(member => member.id) }

pub fn Community.appoint(self, name: Str) -> Person {
  @admin.appoint(@people[name])
  @people[name]
}

// The admin gives each of these members `count` up votes in 数学.
pub fn Community.endorse(self, names: Str, count: Size) {
  for member in @members(names) { _ = @admin.praise(member, [@math], count) }
}

pub fn Community.praise(self, voter: Str, author: Str, count: Size) {
  _ = @people[voter].praise(@people[author], [@math], count)
}

// This needs fewer requests than `praise`, but a voter can give each author only one such vote.
pub fn Community.vote(edit self, voter: Str, author: Str) {
  if not @answers.has(author) { @answers[author] = @people[author].answer(@question) }
  _ = @people[voter].up_vote(@answers[author])
}

// The first of these members proposes the action, and the others support it.
pub fn Community.decide(self, names: Str, action: Str) -> Text {
  scene.decide(@members(names), @question, action)
}

// Strikes all the votes that a member received, and waits for the review.
pub fn Community.strike(self, name: Str) -> Text {
  strike = @admin.strike(@admin.votes_received_by(@people[name]))
  _ = @admin.unsupported_after(strike)
  strike
}

pub fn Community.shown(self) -> Reply { @asker.client.get("/questions/{@question}") }
pub fn Community.title(self) -> Text { @shown().text_at("title") }

pub fn wording(question: Reply) -> (Text, Text) {
  (question.text_at("title"), question.text_at("body"))
}

// A ring's members by name, each with their up votes inside it and in all.
pub type Tallies = Map<Text, (Int, Int)>

pub fn Community.rings(self) -> List<Tallies> {
  name_of = Map.of(@people.keys(), name => (@people[name].id, name))
  json.parse(@admin.client.get("/rings").body).at("rings").items().map(ring => {
    Map.of_pairs(ring.at("members").items().map(it => {
      (name_of[it.at("id").text()], (it.at("up_votes_inside").int(), it.at("up_votes_cast").int()))
    }))
  })
}
