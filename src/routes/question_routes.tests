import server/scenarios
import /src/scene { Person, created, log_in, refusal, restart, sign_up, with_server }

with scenarios

test "questions and answers are listed, and survive a crash" {
  with_server(() => {
    (lin, bo) = (sign_up("小林"), sign_up("bo"))
    topic = log_in("admin").add_topic("数学")
    (older, newer) = (lin.ask([topic]), lin.ask([topic]))
    answer = bo.answer(older)
    expect bo.try_answer("nothing").status() == 404

    restart()
    expect bo.client.get("/questions").text_at("items.0.id") == newer
    expect bo.client.get("/questions/{older}").text_at("title") == "为什么？"
    expect lin.client.get("/questions/{older}/answers").text_at("items.0.id") == answer
    expect lin.client.get("/questions/{newer}/answers").int_at("items.size") == 0
  })
}

test "a question needs one to five known tags, and its lengths are counted in characters" {
  with_server(() => {
    lin = sign_up("小林")
    topic = log_in("admin").add_topic("数学")
    expect lin.try_question("题".repeat(150), "文".repeat(20_000), [topic]).status() == 201
    expect lin.try_question("题".repeat(151), "文", [topic]).status() == 400
    expect lin.try_question("题", "文".repeat(20_001), [topic]).status() == 400
    expect lin.try_question("题", "文", []).status() == 400
    expect lin.try_question("题", "文", List.filled(6, topic)).status() == 400
    expect refusal(lin.try_question("题", "文", [topic, "nothing"])) == (400, "unknown_topic")
  })
}

// Each of these answers has 80,000 bytes, so 250 of them are all that a member may post.
fn post_longest(author: Person, question: Str, count: Size) {
  for _ in 0..count {
    _ = created(author.try_answer(question, "😀".repeat(20_000)))
  }
}

test "a member who has posted 20,000,000 bytes can post no more, but can vote and moderate" {
  set_time_limit(120s)
  with_server(() => {
    (admin, an, bo) = (log_in("admin"), sign_up("an"), sign_up("bo"))
    math = admin.add_topic("数学")
    question = admin.ask([math])
    post_longest(an, question, 250)
    expect an.try_answer(question, "a").status() == 409
    expect an.try_question("a", "a", [math]).status() == 409

    restart()
    expect an.try_answer(question, "a").status() == 409
    expect an.try_question("a", "a", [math]).status() == 409

    vote = an.up_vote(bo.answer(question))
    admin.appoint(an)
    expect an.try_strike([vote]).status() == 201
    expect an.try_clearance([admin.id, bo.id]).status() == 201
  })
}

test "a question's title and body both count toward its author's bytes" {
  set_time_limit(120s)
  with_server(() => {
    (admin, an) = (log_in("admin"), sign_up("an"))
    math = admin.add_topic("数学")
    question = admin.ask([math])
    post_longest(an, question, 249)
    expect an.try_question("a", "😀".repeat(20_000), [math]).status() == 409
    expect an.try_question("abcd", "😀".repeat(19_999), [math]).status() == 201
    expect an.try_answer(question, "a").status() == 409
  })
}
