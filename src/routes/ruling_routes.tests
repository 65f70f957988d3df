import tasks
import server/scenarios { set_disk_fault, wait }
import /src/scene { Person, close, created, log_in, refusal, retag, retitle, sign_up, with_server }

with scenarios

// Wu has asked `question` in 数学, where the other six hold every privilege.
data Community {
  admin: Person,
  math: Text,
  garden: Text,
  question: Text,
  wu: Person,
  experts: Map<Text, Person>,
}

fn with_community(play: fn(Community)) {
  with_server(() => {
    (admin, wu) = (log_in("admin"), sign_up("wu"))
    (math, garden) = (admin.add_topic("数学"), admin.add_topic("园艺"))
    var experts = Map<Text, Person>()
    for name in "an bo cy di en fu".words() {
      experts[name] = admin.make_expert(name, math, 15).person
    }

    question = created(wu.try_question("原题", "原文", [math]))
    play(Community { admin, math, garden, question, wu, experts })
  })
}

// The first of these members proposes the action, and the others support it.
fn Community.decide(self, names: Str, action: Str) -> Text {
  people = names.words().map(name => @experts[name])
  proposal = people[0].propose(@question, action)
  for person in people[1..] { _ = person.support(proposal) }
  expect @status(proposal) == "decided"
  proposal
}

// Strikes all the votes that a member received, and waits for the review.
fn Community.strike(self, name: Str) -> Text {
  received = @admin.client.get("/members/{@experts[name].id}/votes-received")
  votes = List.filled_by(received.int_at("items.size"), i => received.text_at("items.{i}.id"))
  strike = @admin.strike(votes)
  _ = @admin.unsupported_after(strike)
  strike
}

fn Community.appoint(self, person: Person) {
  expect @admin.client.put("/moderators/{person.id}", "").status() == 204
}

fn Community.status(self, proposal: Str) -> Text {
  @wu.client.get("/proposals/{proposal}").text_at("status")
}

fn Community.shown(self) -> scenarios.Reply { @wu.client.get("/questions/{@question}") }

fn wording(question: scenarios.Reply) -> (Text, Text) {
  (question.text_at("title"), question.text_at("body"))
}

fn rewrite(body: Str) -> Text { json.object().put("type", "edit").put("body", body).finish() }

test "an upheld decision leaves the list, and its question and pending proposals stay" {
  with_community(it => {
    Community { admin, wu, .. } = it
    decision = it.decide("an bo cy", close)
    pending = it.experts["di"].propose(it.question, retitle("新"))
    strike = it.strike("an")
    before = it.shown().body
    expect wu.client.get("/proposals/{decision}").json_at("ruling") == "null"

    ruling = admin.try_ruling("uphold", [decision])
    brief = json.object()
      .put("id", created(ruling))
      .put("moderator", admin.id)
      .put("verdict", "uphold")
      .put("reason", "裁定")
      .put("made_at", ruling.text_at("made_at"))
    expect wu.client.get("/proposals/{decision}").json_at("ruling") == brief.finish()
    expect admin.client.get("/corrections/{strike}/unsupported-decisions").json_at("items.0.ruling")
      == brief.finish()
    expect ruling.body == brief.put("decisions", [decision]).finish()

    expect admin.unsupported_now().is_empty() and it.shown().body == before
    expect it.status(decision) == "decided" and it.status(pending) == "pending"
    expect refusal(admin.try_ruling("uphold", [decision])) == (409, "not_listed")
  })
}

test "rulings are paged, newest first" {
  with_community(it => {
    edits = ["甲", "乙", "丙"].map(title => it.decide("an bo", retitle(title)))
    _ = it.strike("an")
    older = it.admin.uphold([edits[2], edits[0], edits[2]])
    newer = it.admin.uphold([edits[1]])

    first = it.admin.client.get("/rulings?limit=1")
    second = it.admin.client.get("/rulings?limit=1&from={first.text_at("next")}")
    expect first.text_at("items.0.id") == newer and second.text_at("items.0.id") == older
    expect second.json_at("items.0.decisions") == json.encode([edits[2], edits[0]])
  })
}

test "a ruling is refused whole, for the first reason that applies to any of its decisions" {
  with_community(it => {
    Community { admin, wu, .. } = it
    bo = it.experts["bo"]
    (own, other) = (it.decide("an bo", retitle("甲")), it.decide("an cy", rewrite("乙")))
    supported = it.decide("di en", retitle("丙"))
    _ = it.strike("an")
    for person in [bo, wu] { it.appoint(person) }

    expect refusal(bo.try_ruling("uphold", [other, own])) == (403, "own_decision")
    expect refusal(wu.try_ruling("uphold", [other])) == (403, "own_decision")
    for id in [supported, "x", "", own[..31], "\u{0}", "长".repeat(20_000)] {
      expect refusal(bo.try_ruling("uphold", [other, own, id])) == (409, "not_listed")
    }

    expect admin.unsupported_now() == [other, own]

    // The ruling arrives while the merge is being saved, and so gets in ahead of its review.
    spare = admin.add_topic("花卉")
    set_disk_fault(:slow(2s))
    (merge, early) = tasks.all(
      () => admin.merge(spare, it.garden),
      () => {
        wait(1s)
        bo.try_ruling("uphold", [own, "x"])
      },
    )

    expect refusal(early) == (409, "review_running")
    _ = admin.unsupported_after(merge)
    expect bo.try_ruling("uphold", [other]).status() == 201
  })
}

test "if-undone shows the question without one decision, and changes nothing" {
  with_community(it => {
    Community { admin, wu, .. } = it
    action = each(retitle("加微信"), rewrite("广告"), retag([it.garden]), close)
    supported = it.decide("di en", `{"type":"edit","title":"原题","body":"新文"}`)
    before = it.shown().body
    decision = it.decide("an bo" + if action == close { " cy" } else { "" }, action)
    _ = it.strike("an")
    after = it.shown().body

    // Whoever asked the question can't rule on it, but may look.
    it.appoint(wu)
    expect wu.if_undone(decision).body == before and after != before
    expect it.shown().body == after and admin.unsupported_now() == [decision]

    _ = admin.uphold([decision])
    for id in [decision, supported, "x"] {
      expect refusal(admin.if_undone(id)) == (409, "not_listed")
    }
  })
}

test "if-undone brings back the title and the body that were asked, whichever was edited first" {
  with_community(it => {
    edits = [it.decide("an bo", retitle("加微信")), it.decide("an bo", rewrite("广告"))]
    _ = it.strike("an")
    expect edits.map(id => wording(it.admin.if_undone(id)))
      == [("原题", "广告"), ("加微信", "原文")]
  })
}
