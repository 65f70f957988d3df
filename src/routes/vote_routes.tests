import tasks
import server/scenarios
import /src/scene { log_in, refusal, sign_up, with_server }

with scenarios

test "votes are tallied, and only moderators see who cast them" {
  with_server(() => {
    (admin, lin, bo) = (log_in("admin"), sign_up("小林"), sign_up("bo"))
    question = bo.ask([admin.add_topic("数学")])
    answer = lin.answer(question)
    vote = bo.up_vote(answer)
    expect admin.try_vote(answer, "down").status() == 201
    expect refusal(bo.try_vote(answer, "down")) == (409, "already_voted")
    expect refusal(lin.try_vote(answer, "up")) == (403, "own_answer")
    expect bo.try_vote("nothing", "up").status() == 404

    answers = lin.client.get("/questions/{question}/answers")
    expect answers.int_at("items.0.up_votes") == 1 and answers.int_at("items.0.down_votes") == 1
    expect admin.client.get("/members/{bo.id}/votes-cast").text_at("items.0.id") == vote
    expect admin.client.get("/members/{lin.id}/votes-received").int_at("items.size") == 2
    expect lin.client.get("/members/{lin.id}/votes-received").status() == 403
  })
}

test "when a member sends the same vote three times at once, it counts once" {
  with_server(() => {
    (lin, bo) = (sign_up("小林"), sign_up("bo"))
    answer = lin.answer(bo.ask([log_in("admin").add_topic("数学")]))
    statuses = simulate(only: [], () => tasks.map_index(3, _ => bo.try_vote(answer, "up").status()))
    expect statuses.sorted() == [201, 409, 409]
  })
}
