import random
import server/scenarios
import /src/scene { Person, column, log_in, refusal, sign_up, with_server }

with scenarios

test "a topic needs a parent that exists, and a name of its own" {
  with_server(() => {
    admin = log_in("admin")
    programming = admin.add_topic("编程")
    _ = admin.add_topic("Java", programming)
    expect refusal(admin.try_topic("Go", "nothing")) == (400, "unknown_topic")
    expect refusal(admin.try_topic("Ｊａｖａ　")) == (409, "name_taken")
    expect admin.try_topic("\u{3000}").status() == 400
    expect admin.try_topic("长".repeat(50)).status() == 201
    expect admin.try_topic("长".repeat(51)).status() == 400
  })
}

test "only a moderator adds topics, and only an admin appoints one" {
  with_server(() => {
    (admin, lin, bo) = (log_in("admin"), sign_up("小林"), sign_up("bo"))
    expect lin.try_topic("数学").status() == 403
    admin.appoint(lin)
    expect lin.try_topic("数学").status() == 201
    expect lin.try_appointment(bo.id).status() == 403
    expect admin.try_appointment("nobody").status() == 404
    admin.dismiss(lin)
    expect lin.try_topic("物理").status() == 403
  })
}

test "a topic is found by its id, by its name and in the list, with its broader topics" {
  with_server(() => {
    (admin, lin) = (log_in("admin"), sign_up("小林").client)
    computing = admin.add_topic("计算机")
    networks = admin.add_topic("网络", computing)
    tcp = admin.add_topic("TCP/IP 协议", networks)

    expect lin.get("/topics/{tcp}").json_at("broader") == json.encode([networks, computing])
    expect lin.get("/topics/named/{"ｔｃｐ/ip 协议".percent_encode()}").text_at("id") == tcp
    expect lin.get("/topics/nothing").status() == 404
    expect lin.get("/topics/named/nothing").status() == 404

    first = lin.get("/topics?limit=2")
    expect first.int_at("items.size") == 2
    expect lin.get("/topics?from={first.text_at("next")}").text_at("items.0.id") == tcp
  })
}

fn look_up(member: Person, name: Str) -> scenarios.Reply {
  member.client.get("/topics/named/{name.percent_encode()}")
}

test "a topic's name can't have an invisible character, or be one that can't be looked up" {
  with_server(() => {
    admin = log_in("admin")
    for name in ["Ja\u{200b}va", "\u{200b}", "a\nb", "a\u{0}b", ".", "..", "a/../b"] {
      expect (name, admin.try_topic(name).status()) == (name, 400)
    }

    for name in [`a\..`, "a;.", "\u{fffd}"] {
      expect (name, admin.try_topic(name).status()) == (name, 400)
    }

    for name in ["C/C++", ".NET", "Java"] {
      id = admin.add_topic(name)
      expect look_up(admin, name).text_at("id") == id
    }
  })
}

test "a topic is found by a name that spaces pad past fifty characters" {
  with_server(() => {
    admin = log_in("admin")
    java = admin.add_topic("Java")
    found = look_up(admin, "Java" + " ".repeat(50))
    expect found.status() == 200 and found.text_at("id") == java
  })
}

const visible: List<Text> = [
  ".",
  ".",
  "..",
  "/",
  "\\",
  ";",
  " ",
  "%2e",
  "?",
  "#",
  "．",
  "a",
  "数",
  "\u{fffd}",
  "\u{2028}",
]

const invisible: List<Text> = [
  "\u{0}",
  "\t",
  "\u{7f}",
  "\u{85}",
  "\u{ad}",
  "\u{200d}",
  "\u{202e}",
  "\u{feff}",
  "\u{e0041}",
]

fn padding(edit rng: random.Rng) -> Text { [" ", "\u{3000}"][rng.below(2)].repeat(rng.below(60)) }

// The server itself says which names can be looked up, so this notices if its library refuses more.
test "a name that's free is accepted just when it's visible and can be looked up" (seed: u32) {
  set_time_limit(120s)
  with_server(() => {
    admin = log_in("admin")
    not_found = look_up(admin, "nothing").body
    var rng = random.new(seed)
    for _ in 0..30 {
      var pieces = List<Text>()
      for _ in 0..rng.between(1, 4) {
        pieces += rng.sample(if rng.chance(0.1) { invisible } else { visible }, 1)
      }

      name = pieces.join("")
      before = look_up(admin, name)
      if before.status() == 200 { continue }
      is_blank = pieces.all(piece => piece == " " or piece == "\u{2028}")
      is_fair =
        before.body == not_found and not is_blank and not pieces.any(it => invisible.has(it))
      reply = admin.try_topic(name)
      expect (name, reply.status()) == (name, if is_fair { 201 } else { 400 })
      if is_fair {
        for typed in [name, padding(edit rng) + name + padding(edit rng)] {
          expect look_up(admin, typed).body == reply.body
        }
      }
    }
  })
}

test "a merged topic keeps its name, and its id stands for the target as a parent or a tag" {
  with_server(() => {
    (admin, wu, gu) = (log_in("admin"), sign_up("wu"), sign_up("gu"))
    (math, sums) = (admin.add_topic("数学"), admin.add_topic("算学"))
    _ = admin.unsupported_after(admin.merge(sums, math))
    expect refusal(admin.try_topic("算学")) == (409, "name_taken")

    algebra = admin.add_topic("代数", sums)
    expect wu.client.get("/topics/{algebra}").json_at("broader") == json.encode([math])

    question = wu.ask([sums, math, algebra])
    expect wu.client.get("/questions/{question}").json_at("tags") == json.encode([math, algebra])
    _ = admin.up_vote(gu.answer(question))
    for topic in [sums, math, algebra] { expect gu.score(topic) == "10.00" }
  })
}

fn has_next(page: scenarios.Reply) -> Bool {
  json.parse(page.body).at("next").opt_text() is not none
}

test "a page has 50 topics unless it asks for 1 to 200, and the last has no next" {
  with_server(() => {
    admin = log_in("admin")
    for name in ["数学", "园艺"] { _ = admin.add_topic(name) }
    for i in 0..49 { _ = admin.add_topic("话题{i}") }

    first = admin.client.get("/topics")
    expect first.int_at("items.size") == 50 and has_next(first)
    last = admin.client.get("/topics?from={first.text_at("next")}")
    expect column(last, "name") == ["话题48"] and not has_next(last)
    expect admin.client.get("/topics?limit=200").int_at("items.size") == 51
    for limit in [0, 201] {
      expect admin.client.get("/topics?limit={limit}").status() == 400
    }
  })
}
