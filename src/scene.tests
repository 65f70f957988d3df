// The steps that scenes share. A scene runs the real server on a simulated network, disk and clock.
import json
import server/scenarios { Reply, TestClient, anonymous, as_user, becomes_true, kill, start }
import ./main

pub fn with_server(scene: fn()) {
  scenarios.run(main.main, settings: ["ADMIN_NAME=admin", "ADMIN_PASSWORD=admin password"], scene)
}

// Kills the server, and starts it again on the same data.
pub fn restart(settings: [Text] = []) {
  kill()
  start(settings)
}

pub data Person { id: Text, client: TestClient }

pub fn try_enter(path: Str, name: Str, password: Str) -> Reply {
  anonymous().post(path, json.object().put("name", name).put("password", password).finish())
}

fn enter(path: Str, name: Str, password: Str) -> Person {
  reply = try_enter(path, name, password)
  Person { id: reply.text_at("id"), client: as_user(name).with_login(reply) }
}

pub fn try_sign_up(name: Str) -> Reply { try_enter("/join", name, "{name} password") }
pub fn try_log_in(name: Str) -> Reply { try_enter("/login", name, "{name} password") }
pub fn sign_up(name: Str) -> Person { enter("/join", name, "{name} password") }
pub fn log_in(name: Str) -> Person { log_in_with(name, "{name} password") }
pub fn log_in_with(name: Str, password: Str) -> Person { enter("/login", name, password) }

pub fn Person.is_logged_in(self) -> Bool {
  status = @client.get("/topics").status()
  expect status is 200 | 401
  status == 200
}

// The same member, whose writes all have one idempotency key.
pub fn Person.retrying(self) -> Person {
  Person { id: @id, client: @client.with_header("idempotency-key", "k") }
}

pub fn Person.try_appointment(self, id: Str) -> Reply { @client.put("/moderators/{id}", "") }
pub fn Person.appoint(self, member: Person) { expect @try_appointment(member.id).status() == 204 }

pub fn Person.dismiss(self, moderator: Person) {
  expect @client.delete("/moderators/{moderator.id}").status() == 204
}

// Returns one field of each item in a list's page.
pub fn column(listing: Reply, field: Str) -> List<Text> {
  List.filled_by(listing.int_at("items.size"), i => listing.text_at("items.{i}.{field}"))
}

// Returns the id of what a request created.
pub fn created(reply: Reply) -> Text {
  expect reply.status() == 201
  reply.text_at("id")
}

pub fn refusal(reply: Reply) -> (Int, Text) { (reply.status(), reply.text_at("error")) }

pub fn Person.try_topic(self, name: Str, parent: Str? = none) -> Reply {
  @client.post("/topics", json.object().put("name", name).put("parent", parent).finish())
}

pub fn Person.add_topic(self, name: Str, parent: Str? = none) -> Text {
  created(@try_topic(name, parent))
}

pub fn Person.try_question(self, title: Str, body: Str, tags: [Text]) -> Reply {
  question = json.object().put("title", title).put("body", body).put("tags", tags)
  @client.post("/questions", question.finish())
}

pub fn Person.ask(self, tags: [Text]) -> Text {
  created(@try_question("为什么？", "请解释。", tags))
}

pub fn Person.try_answer(self, question: Str, body: Str = "因为……") -> Reply {
  @client.post("/questions/{question}/answers", json.object().put("body", body).finish())
}

pub fn Person.answer(self, question: Str) -> Text { created(@try_answer(question)) }

pub fn Person.try_vote(self, answer: Str, direction: Str) -> Reply {
  @client.post("/answers/{answer}/votes", json.object().put("direction", direction).finish())
}

pub fn Person.up_vote(self, answer: Str) -> Text { created(@try_vote(answer, "up")) }

// The voter gives an up vote, worth 10 points, to each of `count` new answers. Returns the votes.
pub fn Person.praise(self, author: Person, tags: [Text], count: Size) -> List<Text> {
  question = @ask(tags)
  var votes = List<Text>()
  for _ in 0..count { votes.push(@up_vote(author.answer(question))) }
  votes
}

pub fn Person.standing(self, topic: Str) -> Reply { @client.get("/members/{@id}/topics/{topic}") }
pub fn Person.score(self, topic: Str) -> Text { @standing(topic).json_at("score") }
pub fn Person.privileges(self, topic: Str) -> Text { @standing(topic).json_at("privileges") }

pub const close = `{"type":"close"}`
pub const reopen = `{"type":"reopen"}`

pub fn retitle(title: Str) -> Text {
  json.object().put("type", "edit").put("title", title).finish()
}

pub fn rewrite(body: Str) -> Text { json.object().put("type", "edit").put("body", body).finish() }
pub fn retag(tags: [Text]) -> Text { json.object().put("type", "edit").put("tags", tags).finish() }

pub fn retitle_and_retag(title: Str, tags: [Text]) -> Text {
  json.object().put("type", "edit").put("title", title).put("tags", tags).finish()
}

pub fn Person.try_proposal(self, question: Str, action: Str) -> Reply {
  @client.post("/questions/{question}/proposals", "\{\"reason\":\"理由\",\"action\":{action}}")
}

pub fn Person.propose(self, question: Str, action: Str) -> Text {
  created(@try_proposal(question, action))
}

pub fn Person.try_support(self, proposal: Str) -> Reply {
  @client.post("/proposals/{proposal}/support", "")
}

// Returns the proposal's status afterward.
pub fn Person.support(self, proposal: Str) -> Text { @try_support(proposal).text_at("status") }

pub fn Person.status_of(self, proposal: Str) -> Text {
  @client.get("/proposals/{proposal}").text_at("status")
}

// The first of these members proposes the action, and the last one's support decides it.
pub fn decide(people: [Person], question: Str, action: Str) -> Text {
  proposal = people[0].propose(question, action)
  for i in 1..people.size {
    expect people[i].support(proposal) == if i < people.size - 1 { "pending" } else { "decided" }
  }

  expect people[0].status_of(proposal) == "decided"
  proposal
}

// The first member asks a question, and the two of them retitle it "新".
pub fn edit_together(first: Person, second: Person, topic: Text) -> Text {
  decide([first, second], first.ask([topic]), retitle("新"))
}

pub data Expert { person: Person, votes: List<Text> }

// Signs up a member, and gives them up votes in a topic.
pub fn Person.make_expert(self, name: Str, topic: Text, vote_count: Size) -> Expert {
  person = sign_up(name)
  votes = @praise(person, [topic], vote_count)
  Expert { person, votes }
}

pub fn Person.make_experts(self, names: Str, topic: Text, vote_count: Size) -> List<Person> {
  names.words().map(name => @make_expert(name, topic, vote_count).person)
}

pub fn Person.votes_received_by(self, member: Person) -> List<Text> {
  column(@client.get("/members/{member.id}/votes-received"), "id")
}

pub fn Person.try_strike(self, votes: [Text]) -> Reply {
  @client.post("/strikes", json.object().put("votes", votes).put("reason", "刷票").finish())
}

pub fn Person.strike(self, votes: [Text]) -> Text { created(@try_strike(votes)) }

pub fn Person.try_ring_strike(self, members: [Text]) -> Reply {
  @client.post(
    "/strikes/ring",
    json.object().put("members", members).put("reason", "互赞").finish(),
  )
}

pub fn Person.try_merge(self, source: Str, target: Str) -> Reply {
  merge = json.object().put("source", source).put("target", target).put("reason", "同义")
  @client.post("/merges", merge.finish())
}

pub fn Person.merge(self, source: Str, target: Str) -> Text { created(@try_merge(source, target)) }

// Waits for a correction's review, and returns the proposals that it lists.
pub fn Person.unsupported_after(self, correction: Str) -> List<Text> {
  path = "/corrections/{correction}/unsupported-decisions"
  expect becomes_true(15m, () => @client.get(path).status() == 200)
  column(@client.get(path), "proposal")
}

pub fn Person.unsupported_now(self) -> List<Text> {
  column(@client.get("/unsupported-decisions"), "proposal")
}

pub fn Person.try_ruling(self, verdict: Str, decisions: [Text]) -> Reply {
  ruling = json.object().put("decisions", decisions).put("verdict", verdict).put("reason", "裁定")
  @client.post("/rulings", ruling.finish())
}

pub fn Person.uphold(self, decisions: [Text]) -> Text { created(@try_ruling("uphold", decisions)) }
pub fn Person.undo(self, decisions: [Text]) -> Text { created(@try_ruling("undo", decisions)) }

pub fn Person.if_undone(self, proposal: Str) -> Reply {
  @client.get("/proposals/{proposal}/if-undone")
}

pub fn Person.try_clearance(self, members: [Text], reason: Str = "已核实") -> Reply {
  @client.post("/clearances", json.object().put("members", members).put("reason", reason).finish())
}

pub fn Person.clear(self, members: [Text]) -> Text { created(@try_clearance(members)) }

pub fn Person.try_withdrawal(self, clearance: Str) -> Reply {
  @client.delete("/clearances/{clearance}")
}

pub fn Person.withdraw(self, clearance: Str) { expect @try_withdrawal(clearance).status() == 204 }
