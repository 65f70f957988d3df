import server/scenarios { day, move_clock }
import /src/scene { log_in, sign_up, with_server }

with scenarios

test "a vote counts once in each topic that its tags lead to, and half as much at each level" {
  with_server(() => {
    (admin, lin) = (log_in("admin"), sign_up("小林"))
    science = admin.add_topic("科学")
    math = admin.add_topic("数学", science)
    (algebra, geometry) = (admin.add_topic("代数", math), admin.add_topic("几何", math))
    _ = admin.praise(lin, [algebra, geometry, algebra], 1)
    expect [algebra, geometry, math, science].map(it => lin.score(it))
      == ["10.00", "10.00", "5.00", "2.50"]

    expect admin.try_vote(lin.answer(lin.ask([math])), "down").status() == 201
    profile = admin.client.get("/members/{lin.id}")
    expect profile.text_at("name") == "小林" and profile.int_at("topics.size") == 4
    expect profile.text_at("topics.2.name") == "数学"
      and profile.json_at("topics.2.score") == "3.00"
    expect admin.score(math) == "0.00"
    expect lin.standing("nothing").status() == 404
    expect lin.client.get("/members/nobody").status() == 404
  })
}

test "a privilege covers narrower topics, and is withdrawn when its votes have faded" {
  with_server(() => {
    (admin, lin) = (log_in("admin"), sign_up("小林"))
    science = admin.add_topic("科学")
    math = admin.add_topic("数学", science)
    algebra = admin.add_topic("代数", math)
    _ = admin.praise(lin, [math], 5)
    expect [algebra, math, science].map(it => lin.privileges(it))
      == [`["editing"]`, `["editing"]`, "[]"]

    move_clock(day * 292)
    later = log_in("小林")
    expect later.score(math) == "30.00" and later.privileges(math) == `["editing"]`

    move_clock(day)
    expect later.privileges(math) == "[]"
    history = later.standing(math)
    expect history.json_at("history.0")
      == `{"date":"2027-03-01","privilege":"editing","event":"granted","score":50.00}`
    expect history.json_at("history.1")
      == `{"date":"2027-12-19","privilege":"editing","event":"withdrawn","score":29.93}`
  })
}

test "a profile shows today's score, and just the privileges that are still held" {
  with_server(() => {
    math = log_in("admin").add_topic("数学")
    lin = log_in("admin").make_expert("小林", math, 10).person
    expect lin.client.get("/members/{lin.id}").json_at("topics.0.privileges")
      == `["editing","closing"]`

    move_clock(day * 365)
    profile = log_in("小林").client.get("/members/{lin.id}")
    expect profile.json_at("topics.0.score") == "50.00"
    expect profile.json_at("topics.0.privileges") == `["editing"]`
  })
}

test "a history is in order, and a merged topic's id shows its target's" {
  with_server(() => {
    admin = log_in("admin")
    (source, target) = (admin.add_topic("电脑"), admin.add_topic("计算机"))
    _ = admin.make_expert("小林", source, 10)
    _ = admin.merge(source, target)

    move_clock(day * 600)
    history = log_in("小林").standing(each(source, target))
    events = List.filled_by(history.int_at("history.size"), i => {
      "{history.text_at("history.{i}.privilege")} {history.text_at("history.{i}.event")}"
    })

    expect events
      == ["editing granted", "closing granted", "closing withdrawn", "editing withdrawn"]
  })
}

test "a negative score is rounded down too" {
  with_server(() => {
    (admin, lin) = (log_in("admin"), sign_up("小林"))
    math = admin.add_topic("数学")
    expect admin.try_vote(lin.answer(lin.ask([math])), "down").status() == 201
    move_clock(day)
    expect log_in("小林").score(math) == "-2.00"  // It's -1.997.
  })
}
