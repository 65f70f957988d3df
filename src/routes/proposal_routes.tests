import tasks
import server/scenarios { day, move_clock }
import /src/community { Community, with_experts, wording }
import /src/scene {
  close, created, decide, log_in, refusal, reopen, retag, retitle, retitle_and_retag, rewrite,
  sign_up, with_server,
}

with scenarios

test "three members close a question, which then takes no answers until three reopen it" {
  with_server(() => {
    admin = log_in("admin")
    math = admin.add_topic("数学")
    question = admin.ask([admin.add_topic("代数", math)])
    [an, bo, chen] = admin.make_experts("an bo chen", math, 15) else panic("there are three")
    expect refusal(an.try_proposal(question, reopen)) == (409, "question_open")

    closing = an.propose(question, close)
    expect [an, bo, bo, chen].map(it => it.support(closing))
      == ["pending", "pending", "pending", "decided"]
    expect refusal(an.try_support(closing)) == (409, "not_pending")
    expect refusal(an.try_answer(question)) == (409, "question_closed")
    expect refusal(an.try_proposal(question, close)) == (409, "question_closed")

    _ = decide([bo, an, chen], question, reopen)
    expect an.try_answer(question).status() == 201
  })
}

test "a privilege is good for just its own action and subject, and being a moderator isn't one" {
  with_server(() => {
    admin = log_in("admin")
    math = admin.add_topic("数学")
    algebra = admin.add_topic("代数", math)
    an = admin.make_expert("an", algebra, 9).person
    (narrow, broad) = (admin.ask([algebra]), admin.ask([math]))
    expect refusal(an.try_proposal(narrow, close)) == (403, "not_qualified")
    expect refusal(an.try_proposal(broad, retitle("新"))) == (403, "not_qualified")
    expect an.try_proposal(broad, `{"type":"edit","tags":["ID"]}`.replace("ID", algebra)).status()
      == 403
    expect an.client.get("/questions/{broad}/proposals").int_at("items.size") == 0
    expect refusal(an.try_proposal(narrow, `{"type":"edit"}`)) == (400, "no_change")
    expect refusal(an.try_proposal(narrow, `{"type":"edit","tags":["x"]}`))
      == (400, "unknown_topic")
    expect refusal(admin.try_support(an.propose(narrow, retitle("新")))) == (403, "not_qualified")
  })
}

test "a supporter whose privilege has faded no longer counts" {
  with_server(() => {
    math = log_in("admin").add_topic("数学")
    an = log_in("admin").make_expert("an", math, 5).person
    proposal = an.propose(an.ask([math]), retitle("新"))

    move_clock(day * 300)
    [bo, chen] = log_in("admin").make_experts("bo chen", math, 5) else panic("there are two")
    expect bo.support(proposal) == "pending" and chen.support(proposal) == "decided"
    expect bo.client.get("/proposals/{proposal}").json_at("decision.qualified")
      == json.encode([bo.id, chen.id])
  })
}

test "a privilege fades even if nothing else happens in the community" {
  with_server(() => {
    math = log_in("admin").add_topic("数学")
    [an, _] = log_in("admin").make_experts("an bo", math, 5) else panic("there are two")
    question = an.ask([math])
    proposal = an.propose(question, retitle("新"))

    move_clock(day * 293)
    bo = log_in("bo")
    expect refusal(bo.try_support(proposal)) == (403, "not_qualified")
    expect refusal(bo.try_proposal(question, retitle("新"))) == (403, "not_qualified")
  })
}

test "an edit changes just what it names, and is refused if that's no change" {
  with_server(() => {
    admin = log_in("admin")
    math = admin.add_topic("数学")
    [an, bo] = admin.make_experts("an bo", math, 5) else panic("there are two")
    question = admin.ask([math])
    _ = decide([an, bo], question, rewrite("请举例。"))

    shown = an.client.get("/questions/{question}")
    expect shown.text_at("body") == "请举例。" and shown.text_at("title") == "为什么？"
    expect refusal(an.try_proposal(question, rewrite("请举例。"))) == (400, "no_change")
    expect refusal(an.try_proposal(question, retitle("为什么？"))) == (400, "no_change")
  })
}

test "a new tag gets the votes that are cast after the edit, and not the earlier ones" {
  with_server(() => {
    admin = log_in("admin")
    (math, physics) = (admin.add_topic("数学"), admin.add_topic("物理"))
    [an, bo] = admin.make_experts("an bo", math, 5) else panic("there are two")
    question = admin.ask([math])
    answer = admin.answer(question)
    _ = an.up_vote(answer)
    _ = decide([an, bo], question, retag([physics]))
    _ = bo.up_vote(answer)
    expect admin.score(math) == "10.00" and admin.score(physics) == "10.00"
  })
}

test "when two edits get their last support at once, one takes effect and the other lapses" {
  with_server(() => {
    admin = log_in("admin")
    math = admin.add_topic("数学")
    [an, bo] = admin.make_experts("an bo", math, 5) else panic("there are two")
    question = admin.ask([math])
    (people, titles) = ([an, bo], ["甲", "乙"])
    edits = [bo.propose(question, retitle(titles[0])), an.propose(question, retitle(titles[1]))]
    statuses =
      simulate(only: [], () => tasks.map_index(2, i => people[i].try_support(edits[i]).status()))

    expect statuses.sorted() == [200, 409]
    winner = if statuses[0] == 200 { 0 } else { 1 }
    expect an.client.get("/questions/{question}").text_at("title") == titles[winner]
    expect an.status_of(edits[1 - winner]) == "lapsed"
  })
}

test "sending back the tags that a question shows is no change, even after a merge" {
  with_server(() => {
    admin = log_in("admin")
    (source, target) = (admin.add_topic("电脑"), admin.add_topic("计算机"))
    an = admin.make_expert("an", target, 5).person
    question = admin.ask([source])
    _ = admin.merge(source, target)
    expect an.client.get("/questions/{question}").json_at("tags") == json.encode([target])
    expect an.try_proposal(question, retag([target])).status() == 400
  })
}

type Pick = Int where 0 <= it <= 2
type Picks = List<Pick> where 1 <= it.size <= 3

test "however tags are written, an edit is accepted just when it changes what's shown" (
  asked: Picks,
  wanted: Picks,
  merge: (Pick, Pick),
) {
  with_server(() => {
    admin = log_in("admin")
    root = admin.add_topic("科学")
    an = admin.make_expert("an", root, 5).person
    ids = ["甲", "乙", "丙"].map(name => admin.add_topic(name, root))
    tags = wanted.map(pick => ids[pick])
    (question, outcome) = (admin.ask(asked.map(pick => ids[pick])), admin.ask(tags))
    if merge.0 != merge.1 { _ = admin.merge(ids[merge.0], ids[merge.1]) }

    shown = [question, outcome].map(id => an.client.get("/questions/{id}").json_at("tags"))
    reply = an.try_proposal(question, retag(tags))
    if shown[0] == shown[1] {
      expect reply.status() == 400 and reply.text_at("error") == "no_change"
    } else {
      expect reply.status() == 201
    }
  })
}

test "a question that's moved can still be closed and edited by the subject that it was asked in" {
  with_server(() => {
    (admin, gu) = (log_in("admin"), sign_up("gu"))
    (math, garden) = (admin.add_topic("数学"), admin.add_topic("园艺"))
    [an, bo, cy] = admin.make_experts("an bo cy", math, 15) else panic("there are three")
    [di, en, fu] = ["di", "en", "fu"].map(name => admin.make_expert(name, math, 15))
      else panic("there are three")
    question = created(sign_up("wu").try_question("原题", "原文", [math]))
    _ = decide([an, bo], question, retitle_and_retag("广告", [garden]))

    var votes_for_gu = List<Text>()
    for _ in 0..5 { votes_for_gu.push(admin.up_vote(gu.answer(question))) }
    expect gu.score(garden) == "50.00" and gu.score(math) == "0.00"

    closing = decide([cy, di.person, en.person], question, close)
    moving_back = decide([cy, gu], question, retitle_and_retag("原题", [math]))
    expect gu.client.get("/proposals/{moving_back}").json_at("decision.qualified")
      == json.encode([cy.id, gu.id])
    expect refusal(gu.try_proposal(question, retitle("新"))) == (403, "not_qualified")

    expect admin.unsupported_after(admin.strike(fu.votes)).is_empty()
    expect admin.unsupported_after(admin.strike(di.votes)) == [closing]
    expect admin.unsupported_after(admin.strike(votes_for_gu)) == [moving_back]
  })
}

test "tags that a question had only between its first and its present ones qualify nobody" {
  with_experts(it => {
    (garden, cooking) = (it.admin.add_topic("园艺"), it.admin.add_topic("烹饪"))
    gu = it.admin.make_expert("gu", garden, 5).person
    expect refusal(gu.try_proposal(it.question, retitle("新题"))) == (403, "not_qualified")

    _ = it.decide("an bo", retag([garden]))
    _ = decide([gu, it.people["an"]], it.question, retag([cooking]))
    expect refusal(gu.try_proposal(it.question, retitle("新题"))) == (403, "not_qualified")
    expect it.people["cy"].try_proposal(it.question, retitle("新题")).status() == 201
  })
}

test "the tags that a question was asked with follow a merge, after it has lost them" {
  with_experts(it => {
    Community { admin, math, question, .. } = it
    (garden, science) = (admin.add_topic("园艺"), admin.add_topic("理科"))
    hu = admin.make_expert("hu", science, 5).person
    _ = it.decide("an bo", retag([garden]))
    expect refusal(hu.try_proposal(question, retitle("新题"))) == (403, "not_qualified")

    expect admin.unsupported_after(admin.merge(math, science)).is_empty()
    _ = decide([hu, it.people["cy"]], question, retitle("新题"))
    expect it.title() == "新题" and it.shown().json_at("tags") == json.encode([garden])
  })
}

test "a closed question can be edited and its answers voted on, and it stays closed" {
  with_experts(it => {
    (gu, hu) = (sign_up("gu"), sign_up("hu"))
    answer = gu.answer(it.question)
    _ = it.decide("an bo cy", close)
    _ = it.admin.up_vote(answer)
    expect gu.score(it.math) == "10.00"

    _ = it.decide("di en", rewrite("新文"))
    expect wording(it.shown()) == ("原题", "新文") and it.shown().json_at("is_closed") == "true"
    expect refusal(hu.try_answer(it.question)) == (409, "question_closed")
  })
}

test "a supporter who gets their privilege back counts when support is next given" {
  with_experts(it => {
    (admin, an, bo) = (it.admin, it.people["an"], it.people["bo"])
    proposal = an.propose(it.question, retitle("新题"))
    expect admin.unsupported_after(it.strike("an")).is_empty()
    expect bo.support(proposal) == "pending"

    it.endorse("an", 5)
    expect bo.status_of(proposal) == "pending" and it.title() == "原题"

    expect bo.support(proposal) == "decided"
    expect bo.client.get("/proposals/{proposal}").json_at("decision.qualified")
      == json.encode([an.id, bo.id])
    expect it.title() == "新题" and admin.unsupported_now().is_empty()
  })
}
