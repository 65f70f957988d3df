import json
import tasks
import server/scenarios { set_disk_fault, wait }
import /src/community { Community, with_experts, wording }
import /src/scene {
  close, created, decide, refusal, reopen, restart, retag, retitle, retitle_and_retag, rewrite,
  sign_up, with_server,
}

with scenarios

test "an upheld decision leaves the list, and its question and pending proposals stay" {
  with_experts(it => {
    (admin, wu) = (it.admin, it.asker)
    decision = it.decide("an bo cy", close)
    pending = it.people["di"].propose(it.question, retitle("新"))
    strike = it.strike("an")
    before = it.shown().body
    expect wu.client.get("/proposals/{decision}").json_at("ruling") == "null"

    ruling = admin.try_ruling("uphold", [decision])
    brief = json.object()
      .put("id", created(ruling))
      .put("moderator", admin.id)
      .put("verdict", "uphold")
      .put("reason", "裁定")
      .put("made_at", ruling.text_at("made_at"))
    expect wu.client.get("/proposals/{decision}").json_at("ruling") == brief.finish()
    expect admin.client.get("/corrections/{strike}/unsupported-decisions").json_at("items.0.ruling")
      == brief.finish()
    expect ruling.body == brief.put("decisions", [decision]).finish()

    expect admin.unsupported_now().is_empty() and it.shown().body == before
    expect wu.status_of(decision) == "decided" and wu.status_of(pending) == "pending"
    expect refusal(admin.try_ruling("uphold", [decision])) == (409, "not_listed")
  })
}

test "rulings are paged, newest first" {
  with_experts(it => {
    edits = ["甲", "乙", "丙"].map(title => it.decide("an bo", retitle(title)))
    _ = it.strike("an")
    older = it.admin.uphold([edits[2], edits[0], edits[2]])
    newer = it.admin.uphold([edits[1]])

    first = it.admin.client.get("/rulings?limit=1")
    second = it.admin.client.get("/rulings?limit=1&from={first.text_at("next")}")
    expect first.text_at("items.0.id") == newer and second.text_at("items.0.id") == older
    expect second.json_at("items.0.decisions") == json.encode([edits[2], edits[0]])
  })
}

test "a ruling is refused whole, for the first reason that applies to any of its decisions" {
  with_experts(it => {
    (admin, bo, wu) = (it.admin, it.appoint("bo"), it.appoint("wu"))
    (own, other) = (it.decide("an bo", retitle("甲")), it.decide("an cy", rewrite("乙")))
    supported = it.decide("di en", retitle("丙"))
    _ = it.strike("an")

    expect refusal(bo.try_ruling("uphold", [other, own])) == (403, "own_decision")
    expect refusal(wu.try_ruling("uphold", [other])) == (403, "own_decision")
    for id in [supported, "x", "", own[..31], "\u{0}", "长".repeat(20_000)] {
      expect refusal(bo.try_ruling("uphold", [other, own, id])) == (409, "not_listed")
    }

    expect admin.unsupported_now() == [other, own]

    // The ruling arrives while the merge is being saved, and so gets in ahead of its review.
    (spare, garden) = (admin.add_topic("花卉"), admin.add_topic("园艺"))
    set_disk_fault(:slow(2s))
    (merge, early) = tasks.all(
      () => admin.merge(spare, garden),
      () => {
        wait(1s)
        bo.try_ruling("uphold", [own, "x"])
      },
    )

    expect refusal(early) == (409, "review_running")
    _ = admin.unsupported_after(merge)
    expect bo.try_ruling("uphold", [other]).status() == 201
  })
}

test "if-undone shows the question without one decision, and changes nothing" {
  with_experts(it => {
    (admin, wu) = (it.admin, it.asker)
    garden = admin.add_topic("园艺")
    action = each(retitle("加微信"), rewrite("广告"), retag([garden]), close)
    supported = it.decide("di en", `{"type":"edit","title":"原题","body":"新文"}`)
    before = it.shown().body
    decision = it.decide("an bo" + if action == close { " cy" } else { "" }, action)
    _ = it.strike("an")
    after = it.shown().body

    // Whoever asked the question can't rule on it, but may look.
    admin.appoint(wu)
    expect wu.if_undone(decision).body == before and after != before
    expect it.shown().body == after and admin.unsupported_now() == [decision]

    _ = admin.uphold([decision])
    for id in [decision, supported, "x"] {
      expect refusal(admin.if_undone(id)) == (409, "not_listed")
    }
  })
}

test "if-undone brings back the title and the body that were asked, whichever was edited first" {
  with_experts(it => {
    edits = [it.decide("an bo", retitle("加微信")), it.decide("an bo", rewrite("广告"))]
    _ = it.strike("an")
    expect edits.map(id => wording(it.admin.if_undone(id)))
      == [("原题", "广告"), ("加微信", "原文")]
  })
}

test "an undone edit gives back just what later work hasn't replaced" {
  with_experts(it => {
    (admin, wu) = (it.admin, it.asker)
    spam = it.decide("an bo", `{"type":"edit","title":"加微信","body":"广告"}`)
    later = it.decide("di en", rewrite("新文"))
    strikes_list = "/corrections/{it.strike("an")}/unsupported-decisions"
    for path in [strikes_list, "/unsupported-decisions"] {
      listed = admin.client.get(path)
      expect listed.int_at("items.size") == 1 and listed.text_at("items.0.proposal") == spam
      expect listed.text_at("items.0.title") == "加微信"
        and listed.text_at("items.0.type") == "edit"
      expect listed.json_at("items.0.ruling") == "null"
    }

    expect wording(admin.if_undone(spam)) == ("原题", "新文")
    expect wording(it.shown()) == ("加微信", "新文")

    ruling = admin.undo([spam])
    if each(false, true) { restart() }

    expect wording(it.shown()) == ("原题", "新文") and admin.unsupported_now().is_empty()
    listed = admin.client.get(strikes_list)
    expect listed.text_at("items.0.proposal") == spam and listed.text_at("items.0.title") == "原题"
    expect listed.text_at("items.0.ruling.verdict") == "undo"
    expect wu.client.get("/proposals/{spam}").text_at("ruling.id") == ruling
    expect wu.status_of(spam) == "decided"
    made = admin.client.get("/rulings")
    expect made.int_at("items.size") == 1 and made.text_at("items.0.id") == ruling
    for verdict in ["uphold", "undo"] {
      for id in [spam, later, "x"] {
        expect refusal(admin.try_ruling(verdict, [id])) == (409, "not_listed")
      }
    }
  })
}

test "an undo takes away spam that a later edit only sent back unchanged" {
  with_experts(it => {
    Community { admin, math, .. } = it
    garden = admin.add_topic("园艺")
    spam = it.decide("an bo", retitle_and_retag("广告", [math, garden]))
    form = json.object()
      .put("type", "edit")
      .put("title", "广告")
      .put("body", "新文")
      .put("tags", [math, garden])
      .finish()
    honest = it.decide("cy di", form)
    expect refusal(it.people["cy"].try_proposal(it.question, form)) == (400, "no_change")

    _ = it.strike("an")
    expect admin.unsupported_now() == [spam]
    preview = admin.if_undone(spam)
    expect wording(preview) == ("原题", "新文") and preview.json_at("tags") == json.encode([math])

    _ = admin.undo([spam])
    expect it.shown().body == preview.body
    expect admin.client.get("/proposals/{honest}").json_at("action") == rewrite("新文")
  })
}

test "two edits of one title can be ruled on in any order, or together" {
  with_experts(it => {
    (first, second) = (it.decide("an bo", retitle("甲")), it.decide("an bo", retitle("乙")))
    _ = it.strike("an")

    // Each step has a verdict, its decisions and the title that it leaves.
    steps = each<List<(Str, List<Text>, Str)>>(
      [("undo", [second], "甲"), ("undo", [first], "原题")],
      [("undo", [first], "乙"), ("undo", [second], "原题")],
      [("uphold", [first], "乙"), ("undo", [second], "甲")],
      [("undo", [first, second, first], "原题")],
    )

    for (verdict, decisions, title) in steps {
      expect it.admin.try_ruling(verdict, decisions).int_at("decisions.size")
        == Set.of(decisions).size
      expect it.title() == title
    }
  })
}

test "an undo makes pending proposals lapse, even if the question looks the same" {
  with_experts(it => {
    closing = it.decide("an bo cy", close)
    for action in [reopen, close] { _ = it.decide("di en fu", action) }
    proposal = it.people["di"].propose(it.question, reopen)
    _ = it.strike("an")
    (verdict, status) = each(("undo", "lapsed"), ("uphold", "pending"))
    _ = created(it.admin.try_ruling(verdict, [closing]))
    expect it.shown().json_at("is_closed") == "true" and it.asker.status_of(proposal) == status
  })
}

test "a proposal that an edit made lapse stays lapsed when the edit is undone" {
  with_experts(it => {
    proposal = it.people["di"].propose(it.question, rewrite("新文"))
    spam = it.decide("an bo", retitle("加微信"))
    _ = it.strike("an")
    _ = it.admin.undo([spam])
    expect refusal(it.people["en"].try_support(proposal)) == (409, "not_pending")
  })
}

test "undoing a reopening closes the question again, and keeps its answers" {
  with_experts(it => {
    _ = it.decide("di en fu", close)
    reopening = it.decide("an bo cy", reopen)
    gu = sign_up("gu")
    answer = gu.answer(it.question)
    _ = it.strike("an")
    _ = it.admin.undo([reopening])
    expect it.shown().json_at("is_closed") == "true"
    expect gu.client.get("/questions/{it.question}/answers").text_at("items.0.id") == answer
    expect refusal(gu.try_answer(it.question)) == (409, "question_closed")

    _ = it.decide("di en fu", reopen)
    expect it.shown().json_at("is_closed") == "false"
  })
}

test "restored tags follow merges, and only new votes and proposals go by them" {
  with_experts(it => {
    (admin, wu) = (it.admin, it.asker)
    garden = admin.add_topic("园艺")
    moving = it.decide("an bo", retag([garden]))
    gu = sign_up("gu")
    answer = gu.answer(it.question)
    _ = admin.up_vote(answer)
    science = admin.add_topic("理科")
    _ = admin.unsupported_after(admin.merge(it.math, science))
    _ = it.strike("an")
    hu = admin.make_expert("hu", garden, 10).person
    for person in [it.people["di"], hu] { _ = person.propose(it.question, close) }

    _ = admin.undo([moving])
    expect refusal(hu.try_proposal(it.question, close)) == (403, "not_qualified")
    expect it.shown().json_at("tags") == json.encode([science])
    expect gu.score(garden) == "10.00" and gu.score(science) == "0.00"
    _ = wu.up_vote(answer)
    expect gu.score(garden) == "10.00" and gu.score(science) == "10.00"
    _ = it.decide("di en fu", close)
  })
}

test "only a moderator who had no part in a decision rules on it" {
  with_experts(it => {
    (admin, bo, wu, di) = (it.admin, it.appoint("bo"), it.appoint("wu"), it.people["di"])
    (title, body) = (it.decide("an bo", retitle("加微信")), it.decide("an cy", rewrite("广告")))
    _ = it.strike("an")
    expect refusal(bo.try_ruling("undo", [title, body])) == (403, "own_decision")
    expect refusal(wu.try_ruling("undo", [body])) == (403, "own_decision")
    expect admin.unsupported_now() == [body, title]

    for reply in [di.try_ruling("undo", [body]), di.client.get("/rulings"), di.if_undone(body)] {
      expect reply.status() == 403
    }

    expect admin.try_ruling("undo", []).status() == 400
    expect admin.try_ruling("undo", List.filled_by(201, i => "{i}")).status() == 400
    expect admin.try_ruling("keep", [body]).status() == 400

    _ = bo.undo([body])
    expect wording(it.shown()) == ("加微信", "原文")
  })
}

test "a ruling needs a decision that lacks support now, and is final whatever is struck later" {
  with_experts(it => {
    Community { admin, math, .. } = it
    hu = sign_up("hu")
    down = created(admin.try_vote(hu.answer(it.question), "down"))
    ups = admin.praise(hu, [math], 6)
    expect hu.score(math) == "58.00"
    decision = decide([hu, it.people["bo"]], it.question, retitle("甲"))
    expect admin.unsupported_after(admin.strike([ups[0]])) == [decision]

    match each(0..3) {
      0 => {
        _ = admin.unsupported_after(admin.strike([down]))
        expect refusal(admin.try_ruling("undo", [decision])) == (409, "not_listed")
      }
      1 => {
        _ = admin.undo([decision])
        _ = admin.unsupported_after(admin.strike([down]))
        expect it.title() == "原题"
      }
      else => {
        _ = admin.uphold([decision])
        listed = admin.client.get("/corrections/{it.strike("bo")}/unsupported-decisions")
        expect listed.text_at("items.0.proposal") == decision
        expect listed.text_at("items.0.ruling.verdict") == "uphold"
      }
    }

    expect admin.unsupported_now().is_empty()
  })
}

// An and Bo have changed the title, and that decision is listed. This is quicker to set up than
// `with_experts`, for scenes that run many times.
fn with_spam(play: fn(edit Community, Text)) {
  with_server(() => {
    var community = Community("bo")
    community.admit("an")
    community.endorse("an bo", 5)
    decision = community.decide("an bo", retitle("加微信"))
    expect community.admin.unsupported_after(community.strike("an")) == [decision]
    play(edit community, decision)
  })
}

test "when two moderators rule on one decision at once, just one ruling is made" {
  with_spam((it, decision) => {
    it.admit("du")
    (moderators, verdicts) = ([it.admin, it.appoint("du")], ["undo", "uphold"])
    statuses = simulate(only: [], () => {
      tasks.map_index(2, i => moderators[i].try_ruling(verdicts[i], [decision]).status())
    })

    expect statuses.sorted() == [201, 409]
    expect it.title() == if statuses[0] == 201 { "原题" } else { "加微信" }
  })
}

test "when an undo races the last support for an edit, that edit either lapses or survives" {
  with_spam((it, decision) => {
    cy = it.admin.make_expert("cy", it.math, 5).person
    proposal = it.people["bo"].propose(it.question, rewrite("新文"))
    (reply, _) = simulate(only: [], () => {
      tasks.all(() => cy.try_support(proposal), () => it.admin.undo([decision]))
    })

    if reply.status() == 200 {
      expect wording(it.shown()) == ("原题", "新文")
    } else {
      expect refusal(reply) == (409, "not_pending") and wording(it.shown()) == ("原题", "原文")
    }
  })
}

test "whatever fails, an undo is saved whole or not at all, and is made once when it's retried" {
  set_time_limit(120s)
  with_spam((it, decision) => {
    admin = it.admin
    retrying = admin.retrying()
    reply = simulate(() => retrying.try_ruling("undo", [decision]))
    wait(1m)

    is_saved = admin.client.get("/rulings").int_at("items.size") == 1
    if reply.end is :status(201) { expect is_saved }
    expect (it.title() == "原题") == is_saved and admin.unsupported_now().is_empty() == is_saved

    _ = retrying.undo([decision])
    expect it.title() == "原题" and admin.client.get("/rulings").int_at("items.size") == 1
  })
}
