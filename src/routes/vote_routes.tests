import tasks
import server/scenarios { anonymous }
import server/two_worlds
import /src/scene { Person, log_in, refusal, retitle, sign_up, with_server }

with scenarios

test "votes are tallied, and only moderators see who cast them" {
  with_server(() => {
    (admin, lin, bo) = (log_in("admin"), sign_up("小林"), sign_up("bo"))
    question = bo.ask([admin.add_topic("数学")])
    answer = lin.answer(question)
    vote = bo.up_vote(answer)
    expect admin.try_vote(answer, "down").status() == 201
    expect refusal(bo.try_vote(answer, "down")) == (409, "already_voted")
    expect refusal(lin.try_vote(answer, "up")) == (403, "own_answer")
    expect bo.try_vote("nothing", "up").status() == 404

    answers = lin.client.get("/questions/{question}/answers")
    expect answers.int_at("items.0.up_votes") == 1 and answers.int_at("items.0.down_votes") == 1
    expect admin.client.get("/members/{bo.id}/votes-cast").text_at("items.0.id") == vote
    expect admin.client.get("/members/{lin.id}/votes-received").int_at("items.size") == 2
    expect lin.client.get("/members/{lin.id}/votes-received").status() == 403
  })
}

test "when a member sends the same vote three times at once, it counts once" {
  with_server(() => {
    (lin, bo) = (sign_up("小林"), sign_up("bo"))
    answer = lin.answer(bo.ask([log_in("admin").add_topic("数学")]))
    statuses = simulate(only: [], () => tasks.map_index(3, _ => bo.try_vote(answer, "up").status()))
    expect statuses.sorted() == [201, 409, 409]
  })
}

// Either the asker or a stranger casts the vote. An's privilege, and so a proposal, rests on it.
test "nothing that a member can read or try tells them who cast a vote" {
  set_time_limit(5m)
  (direction, is_struck) = each(("up", false), ("down", false), ("up", true))
  two_worlds.run(with_server, worlds => {
    (admin, asker, stranger) = (log_in("admin"), sign_up("asker"), sign_up("stranger"))
    math = admin.add_topic("数学")
    (an, bo) = (admin.make_expert("an", math, 4).person, admin.make_expert("bo", math, 5).person)
    question = asker.ask([math])
    answer = an.answer(question)
    vote = worlds.secretly_either(
      owner: admin.client,
      outsiders: [an.client, bo.client, anonymous()],
      () => asker.try_vote(answer, direction),
      () => stranger.try_vote(answer, direction),
    )

    proposal = bo.propose(question, retitle("新"))
    expect an.try_support(proposal).status() == if direction == "up" { 200 } else { 403 }
    if is_struck {
      _ = admin.unsupported_after(admin.strike([vote.text_at("id")]))
    }

    // A refusal is a reply too.
    expect refusal(an.try_vote(answer, "up")) == (403, "own_answer")
    expect bo.try_vote(answer, "up").status() == 201
    expect refusal(bo.try_vote(answer, "up")) == (409, "already_voted")
    synonym = admin.add_topic("算学")
    for (outsider, status) in [
      (an, 403),
      (bo, 403),
      (Person { id: "", client: anonymous() }, 401),
    ] {
      expect outsider.try_ring_strike([an.id, asker.id]).status() == status
      expect outsider.try_merge(math, synonym).status() == status
      expect outsider.try_ruling("uphold", [proposal]).status() == status
      expect outsider.try_clearance([an.id, asker.id]).status() == status
    }

    for person in [asker, stranger, an] { worlds.also_get(["/members/{person.id}/topics/{math}"]) }
  })
}

test "a moderator who asks by a member's name isn't told that they have no votes" {
  with_server(() => {
    (admin, lin, bo) = (log_in("admin"), sign_up("lin"), sign_up("bo"))
    _ = bo.praise(lin, [admin.add_topic("数学")], 1)
    expect admin.client.get(each("/members/bo/votes-cast", "/members/lin/votes-received")).status()
      == 404
  })
}
