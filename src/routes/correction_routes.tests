import tasks
import server/scenarios { day, move_clock }
import /src/scene { created, log_in, refusal, sign_up, with_server }

with scenarios

test "after a strike, a member stands as one who never got the vote" {
  with_server(() => {
    admin = log_in("admin")
    math = admin.add_topic("数学")
    (an, twin) = (admin.make_expert("an", math, 5), admin.make_expert("twin", math, 4))
    move_clock(day * 10)
    expect an.person.privileges(math) == `["editing"]`

    // What's left would be enough to keep the privilege, but it would never have been gained.
    _ = admin.strike([an.votes[2]])
    expect an.person.score(math) == "39.45" and an.person.privileges(math) == "[]"
    expect an.person.standing(math).body == twin.person.standing(math).body
  })
}

test "a vote is struck once, by a moderator, and can't be cast again" {
  with_server(() => {
    (admin, lin, bo) = (log_in("admin"), sign_up("小林"), sign_up("bo"))
    question = bo.ask([admin.add_topic("数学")])
    answer = lin.answer(question)
    (vote, other) = (bo.up_vote(answer), admin.up_vote(answer))
    expect bo.try_strike([vote]).status() == 403
    expect refusal(admin.try_strike([vote, "nothing"])) == (400, "unknown_vote")

    strike = admin.strike([vote, vote])
    expect admin.client.get("/corrections/{strike}").int_at("effect.vote_count") == 1
    expect lin.client.get("/questions/{question}/answers").int_at("items.0.up_votes") == 1
    expect refusal(admin.try_strike([vote])) == (409, "nothing_to_strike")
    expect refusal(bo.try_vote(answer, "up")) == (409, "already_voted")

    expect admin.try_strike([vote, other]).int_at("effect.vote_count") == 1
    expect admin.client.get("/members/{bo.id}/votes-cast").text_at("items.0.struck_by") == strike
    expect admin.client.get("/corrections").text_at("items.1.id") == strike
  })
}

test "a moderator can't strike a down vote on their own answer, but another moderator can" {
  with_server(() => {
    (admin, mo, bo) = (log_in("admin"), sign_up("mo"), sign_up("bo"))
    admin.appoint(mo)
    math = admin.add_topic("数学")
    question = admin.ask([math])
    answer = mo.answer(question)
    down = created(bo.try_vote(answer, "down"))
    ups = ["u1", "u2", "u3", "u4", "u5"].map(name => sign_up(name).up_vote(answer))
    for_bo = admin.up_vote(bo.answer(question))
    expect (mo.score(math), mo.privileges(math)) == ("48.00", "[]")

    expect mo.try_strike([down]).status() == 403
    expect refusal(mo.try_strike([for_bo, down])) == (403, "own_answer")
    expect mo.score(math) == "48.00" and bo.score(math) == "10.00"
    expect admin.client.get("/corrections").int_at("items.size") == 0

    _ = admin.strike([down])
    expect (mo.score(math), mo.privileges(math)) == ("50.00", `["editing"]`)

    again = mo.try_strike([down, ups[0]])
    expect again.status() == 201 and again.int_at("effect.vote_count") == 1
    expect (mo.score(math), mo.privileges(math)) == ("40.00", "[]")

    on_admin = created(bo.try_vote(admin.answer(question), "down"))
    expect refusal(admin.try_strike([on_admin])) == (403, "own_answer")
    _ = mo.strike([on_admin])
  })
}

test "merged topics count as if they had always been one, and a vote for both counts once" {
  with_server(() => {
    (admin, lin) = (log_in("admin"), sign_up("小林"))
    (home, science) = (admin.add_topic("家电"), admin.add_topic("科学"))
    (source, target) = (admin.add_topic("电脑", home), admin.add_topic("计算机", science))
    laptops = admin.add_topic("笔记本", source)
    _ = admin.praise(lin, [source, target], 3)
    _ = admin.praise(lin, [laptops], 4)
    question = lin.ask([source, target])
    expect [source, target, home, science].map(it => lin.score(it))
      == ["50.00", "30.00", "25.00", "15.00"]

    _ = admin.merge(source, target)
    expect [source, target, home, science].map(it => lin.score(it))
      == ["50.00", "50.00", "0.00", "25.00"]
    expect lin.privileges(target) == `["editing"]`
    expect lin.client.get("/topics/{laptops}").json_at("broader") == json.encode([target, science])
    expect lin.client.get("/topics/named/{"电脑".percent_encode()}").text_at("id") == target
    expect lin.client.get("/questions/{question}").json_at("tags") == json.encode([target])
    expect lin.client.get("/topics").int_at("items.size") == 4
  })
}

test "no merge makes a cycle, even when two moderators merge both ways at once" {
  with_server(() => {
    admin = log_in("admin")
    pair = [admin.add_topic("甲"), admin.add_topic("乙")]
    child = admin.add_topic("丙", pair[0])
    expect refusal(admin.try_merge(child, child)) == (409, "cycle")
    expect refusal(admin.try_merge(pair[0], child)) == (409, "cycle")
    expect refusal(admin.try_merge(child, "nothing")) == (400, "unknown_topic")

    statuses = simulate(only: [], () => {
      tasks.map_index(2, i => admin.try_merge(pair[i], pair[1 - i]).status())
    })

    expect statuses.sorted() == [201, 409]
    expect pair.map(it => admin.try_merge(it, child).text_at("error")).sorted()
      == ["already_merged", "cycle"]
  })
}
