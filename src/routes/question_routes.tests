import server/scenarios { kill, start }
import /src/scene { log_in, refusal, sign_up, with_server }

with scenarios

test "questions and answers are listed, and survive a crash" {
  with_server(() => {
    (lin, bo) = (sign_up("小林"), sign_up("bo"))
    topic = log_in("admin").add_topic("数学")
    (older, newer) = (lin.ask([topic]), lin.ask([topic]))
    answer = bo.answer(older)
    expect bo.try_answer("nothing").status() == 404

    kill()
    start([])
    expect bo.client.get("/questions").text_at("items.0.id") == newer
    expect bo.client.get("/questions/{older}").text_at("title") == "为什么？"
    expect lin.client.get("/questions/{older}/answers").text_at("items.0.id") == answer
    expect lin.client.get("/questions/{newer}/answers").int_at("items.size") == 0
  })
}

test "a question needs one to five known tags, and its lengths are counted in characters" {
  with_server(() => {
    lin = sign_up("小林")
    topic = log_in("admin").add_topic("数学")
    expect lin.try_question("题".repeat(150), "文".repeat(20_000), [topic]).status() == 201
    expect lin.try_question("题".repeat(151), "文", [topic]).status() == 400
    expect lin.try_question("题", "文".repeat(20_001), [topic]).status() == 400
    expect lin.try_question("题", "文", []).status() == 400
    expect lin.try_question("题", "文", List.filled(6, topic)).status() == 400
    expect refusal(lin.try_question("题", "文", [topic, "nothing"])) == (400, "unknown_topic")
  })
}
