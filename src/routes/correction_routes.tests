import server/scenarios { day, move_clock }
import /src/scene { log_in, refusal, sign_up, with_server }

with scenarios

test "after a strike, a member stands as one who never got the vote" {
  with_server(() => {
    admin = log_in("admin")
    math = admin.add_topic("数学")
    (an, twin) = (admin.make_expert("an", math, 5), admin.make_expert("twin", math, 4))
    move_clock(day * 10)
    expect an.person.privileges(math) == `["editing"]`

    // What's left would be enough to keep the privilege, but it would never have been gained.
    _ = admin.strike([an.votes[2]])
    expect an.person.score(math) == "39.45" and an.person.privileges(math) == "[]"
    expect an.person.standing(math).body == twin.person.standing(math).body
  })
}

test "a vote is struck once, by a moderator, and can't be cast again" {
  with_server(() => {
    (admin, lin, bo) = (log_in("admin"), sign_up("小林"), sign_up("bo"))
    question = bo.ask([admin.add_topic("数学")])
    answer = lin.answer(question)
    (vote, other) = (bo.up_vote(answer), admin.up_vote(answer))
    expect bo.try_strike([vote]).status() == 403
    expect refusal(admin.try_strike([vote, "nothing"])) == (400, "unknown_vote")

    strike = admin.strike([vote, vote])
    expect admin.client.get("/corrections/{strike}").int_at("effect.vote_count") == 1
    expect lin.client.get("/questions/{question}/answers").int_at("items.0.up_votes") == 1
    expect refusal(admin.try_strike([vote])) == (409, "nothing_to_strike")
    expect refusal(bo.try_vote(answer, "up")) == (409, "already_voted")

    expect admin.try_strike([vote, other]).int_at("effect.vote_count") == 1
    expect admin.client.get("/members/{bo.id}/votes-cast").text_at("items.0.struck_by") == strike
    expect admin.client.get("/corrections").text_at("items.1.id") == strike
  })
}
