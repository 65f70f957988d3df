import tasks
import server/scenarios { day, move_clock, set_disk_fault, wait }
import /src/scene {
  close, created, decide, edit_together, log_in, refusal, reopen, retag, retitle, sign_up,
  with_server,
}

with scenarios

test "a strike lists just the decisions that were short of support when they were made" {
  with_server(() => {
    admin = log_in("admin")
    math = admin.add_topic("数学")
    (an, bo) = (admin.make_expert("an", math, 5), admin.make_expert("bo", math, 6))
    early = edit_together(an.person, bo.person, math)
    _ = admin.praise(an.person, [math], 1)
    _ = edit_together(an.person, bo.person, math)

    // That they've since lost the privilege to age takes nothing from what they did with it.
    move_clock(day * 1_000)
    later = log_in("admin")
    expect later.unsupported_after(later.strike([bo.votes[0]])).is_empty()
    expect later.unsupported_after(later.strike([an.votes[0]])) == [early]

    listed = later.client.get("/unsupported-decisions")
    expect listed.json_at("items.0.qualified") == json.encode([bo.person.id])
    expect listed.json_at("items.0.unqualified") == json.encode([an.person.id])
    question = listed.text_at("items.0.question")
    expect later.client.get("/questions/{question}").text_at("title") == "新"
  })
}

test "both lists show the question's present title, what was decided and when" {
  with_server(() => {
    admin = log_in("admin")
    math = admin.add_topic("数学")
    [an, bo, cy] = ["an", "bo", "cy"].map(name => admin.make_expert(name, math, 15))
      else panic("there are three")
    question = admin.ask([math])
    for action in [close, reopen, retitle("新")] {
      proposal = an.person.propose(question, action)
      move_clock(1m)
      if bo.person.support(proposal) == "pending" { _ = cy.person.support(proposal) }
    }

    strike = admin.strike(an.votes)
    expect admin.unsupported_after(strike).size == 3
    for path in ["/corrections/{strike}/unsupported-decisions", "/unsupported-decisions"] {
      listed = admin.client.get(path)
      for i in 0..3 {
        proposal = admin.client.get("/proposals/{listed.text_at("items.{i}.proposal")}")
        expect listed.text_at("items.{i}.title") == "新"
        expect listed.text_at("items.{i}.type") == proposal.text_at("action.type")
        expect listed.text_at("items.{i}.decided_at") == proposal.text_at("decision.decided_at")
      }
    }
  })
}

test "what a review listed stays as it is when a topic is made" {
  with_server(() => {
    admin = log_in("admin")
    math = admin.add_topic("数学")
    (an, bo) = (admin.make_expert("an", math, 5), admin.make_expert("bo", math, 5).person)
    decision = edit_together(an.person, bo, math)
    strike = admin.strike([an.votes[0]])
    expect admin.unsupported_after(strike) == [decision] and admin.unsupported_now() == [decision]

    paths = ["/corrections/{strike}/unsupported-decisions", "/unsupported-decisions"]
    lists = paths.map(path => admin.client.get(path))
    for listed in lists {
      expect listed.json_at("items.0.qualified") == json.encode([bo.id])
      expect listed.json_at("items.0.unqualified") == json.encode([an.person.id])
    }

    _ = admin.add_topic("园艺")
    for i, path in paths { expect admin.client.get(path).body == lists[i].body }
  })
}

test "striking a down vote can give a decision its support back" {
  with_server(() => {
    (admin, an) = (log_in("admin"), sign_up("an"))
    math = admin.add_topic("数学")
    down = created(admin.try_vote(an.answer(an.ask([math])), "down"))
    ups = admin.praise(an, [math], 6)
    decision = edit_together(an, admin.make_expert("bo", math, 5).person, math)

    first = admin.strike([ups[0]])
    expect admin.unsupported_after(first) == [decision] and admin.unsupported_now() == [decision]
    expect admin.unsupported_after(admin.strike([down])).is_empty()
    expect admin.unsupported_after(first) == [decision] and admin.unsupported_now().is_empty()
  })
}

test "a decision that loses support twice is listed under each strike, and once in all" {
  with_server(() => {
    admin = log_in("admin")
    math = admin.add_topic("数学")
    (an, bo) = (admin.make_expert("an", math, 10), admin.make_expert("bo", math, 10))
    chen = admin.make_expert("chen", math, 10).person
    decision = decide([an.person, bo.person, chen], an.person.ask([math]), close)

    expect admin.unsupported_after(admin.strike([an.votes[0]])) == [decision]
    second = admin.strike([bo.votes[0]])
    expect admin.unsupported_after(second) == [decision] and admin.unsupported_now() == [decision]

    listed = admin.client.get("/unsupported-decisions")
    expect listed.text_at("items.0.correction") == second
    expect listed.text_at("items.0.privilege") == "closing" and listed.int_at("items.0.quorum") == 3
    expect listed.json_at("items.0.qualified") == json.encode([chen.id])
  })
}

test "a merge lists a decision whose question has left its supporters' subject" {
  with_server(() => {
    admin = log_in("admin")
    fruit = admin.add_topic("水果")
    (apple, pear) = (admin.add_topic("苹果", fruit), admin.add_topic("梨", fruit))
    company = admin.add_topic("苹果公司", admin.add_topic("科技"))
    [an, bo] = admin.make_experts("an bo", fruit, 5) else panic("there are two")
    moved = edit_together(an, bo, apple)
    _ = edit_together(an, bo, pear)
    expect admin.unsupported_after(admin.merge(apple, company)) == [moved]
  })
}

test "a merge of a topic that no question has any more lists what its old votes supported" {
  with_server(() => {
    admin = log_in("admin")
    (math, garden) = (admin.add_topic("数学"), admin.add_topic("园艺"))
    geometry = admin.add_topic("几何", math)
    [an, bo] = admin.make_experts("an bo", math, 15) else panic("there are two")
    (gu, question) = (sign_up("gu"), admin.ask([admin.add_topic("平面", geometry)]))
    for _ in 0..20 { _ = admin.up_vote(gu.answer(question)) }
    expect gu.score(math) == "50.00"

    moving = decide([an, bo], question, retag([math]))
    retitling = edit_together(gu, an, math)
    expect admin.unsupported_after(admin.merge(admin.add_topic("新"), math)).is_empty()
    expect admin.unsupported_after(admin.merge(geometry, garden)) == [moving, retitling]
  })
}

test "when a strike races the last support, the edit is either not made or listed" {
  with_server(() => {
    admin = log_in("admin")
    math = admin.add_topic("数学")
    (an, bo) = (admin.make_expert("an", math, 5), admin.make_expert("bo", math, 5).person)
    proposal = an.person.propose(bo.ask([math]), retitle("新"))
    (status, strike) = simulate(only: [], () => {
      tasks.all(() => bo.support(proposal), () => admin.strike([an.votes[0]]))
    })

    expect admin.unsupported_after(strike).has(proposal) == (status == "decided")
  })
}

test "a review that can't be saved yet is reported as running, and not as an empty list" {
  with_server(() => {
    admin = log_in("admin")
    math = admin.add_topic("数学")
    (an, bo) = (admin.make_expert("an", math, 5), admin.make_expert("bo", math, 5))
    decision = edit_together(an.person, bo.person, math)
    set_disk_fault(:slow(2s))
    strike = admin.strike(an.votes)
    expect an.person.score(math) == "0.00"
    expect refusal(admin.client.get("/corrections/{strike}/unsupported-decisions"))
      == (409, "review_running")
    expect admin.unsupported_after(strike) == [decision]
  })
}

test "whatever fails, a strike that's retried is made once and gets its review" {
  with_server(() => {
    admin = log_in("admin")
    math = admin.add_topic("数学")
    (an, bo) = (admin.make_expert("an", math, 5), admin.make_expert("bo", math, 5))
    decision = edit_together(an.person, bo.person, math)
    retrying = admin.retrying()
    reply = simulate(() => {
      sent = retrying.try_strike(an.votes)
      wait(2s)
      sent
    })

    if reply.end is :status(201) { expect an.person.score(math) == "0.00" }
    expect admin.unsupported_after(retrying.strike(an.votes)) == [decision]
    expect admin.client.get("/corrections").int_at("items.size") == 1
  })
}
