import random
import tasks
import server/scenarios { kill, power_loss, start, start_command, wait }
import /src/scene { Person, refusal, restart, sign_up, try_sign_up, with_server }

with scenarios

test "nobody joins under a member's name in full-width forms, or the other way around" {
  with_server(() => {
    expect try_sign_up("ａｄｍｉｎ").status() == 409
    expect refusal(try_sign_up("ＡＤｍin")) == (409, "taken")

    lin = sign_up("ｌｉｎ")
    expect scene.log_in("ｌｉｎ").id == lin.id
    expect lin.client.get("/members/{lin.id}").text_at("name") == "ｌｉｎ"
    expect refusal(try_sign_up("Lin")) == (409, "taken")
  })
}

// Each row has the ways to write one letter. Those of different rows may look alike, but they
// differ in more than case and width.
const spellings: List<List<Text>> = [
  ["a", "A", "ａ", "Ａ"],
  ["а", "А"],  // Cyrillic
  ["𝐚"],
  ["é", "É", "e\u{301}", "Ｅ\u{301}"],
  ["2", "２"],
  ["ß", "ẞ"],
  ["ss", "Ｓｓ"],
  ["²"],
  ["_", "＿"],
  ["¥", "￥"],
  ["¯", "￣"],
  ["ガ", "ｶﾞ"],
  ["क्ष", "क्\u{200d}ष"],
  ["林"],
]

test "a name is taken just when it differs from a member's only in case or width" (seed: u32) {
  set_time_limit(120s)
  with_server(() => {
    var rng = random.new(seed), taken = Set<List<Int>>()
    first = rng.below(spellings.size - 1)
    for _ in 0..8 {
      letters: List<Int> = [rng.below(2) + first, rng.below(2) * 4]
      var name = ""
      for letter in letters { name += rng.sample(spellings[letter], 1)[0] }
      if taken.add(letters) {
        expect sign_up(name).id == scene.log_in(name).id
      } else {
        reply = try_sign_up(name)
        expect reply.status() == 409 and reply.text_at("error") == "taken"
      }

      if rng.chance(0.1) { restart() }
    }
  })
}

test "of several who join at once under forms of one name, just one gets it" {
  with_server(() => {
    names = ["lin", "ｌｉｎ", "Ｌin"]
    statuses = simulate(only: [], () => tasks.map_index(3, i => try_sign_up(names[i]).status()))
    expect statuses.sorted() == [200, 409, 409]
  })
}

// An admin is added without the check, as every member used to be.
test "members who already have forms of one name each log in to their own account" {
  with_server(() => {
    admin = scene.log_in("admin")
    restart(["ADMIN_NAME=ａｄｍｉｎ", "ADMIN_PASSWORD=ａｄｍｉｎ password"])
    expect scene.log_in("admin").id == admin.id and scene.log_in("ａｄｍｉｎ").id != admin.id
    expect refusal(try_sign_up("ａdmin")) == (409, "taken")
  })
}

test "whatever fails during a sign-up, its name is taken just when its account was saved" {
  set_time_limit(120s)
  with_server(() => {
    _ = sign_up("ｂｏ")
    _ = simulate(() => try_sign_up("ｌｉｎ"))
    wait(1m)
    expect refusal(try_sign_up("bo")) == (409, "taken")
    is_saved = scene.try_log_in("ｌｉｎ").status() == 200
    expect try_sign_up("lin").status() == if is_saved { 409 } else { 200 }
  })
}

test "a reset gives the admin a new password, and ends just their sessions" {
  with_server(() => {
    (admin, an) = (scene.log_in("admin"), sign_up("an"))
    start(["ADMIN_RESET=1", "ADMIN_PASSWORD=a new password"])
    expect not admin.is_logged_in() and an.is_logged_in()
    expect scene.try_log_in("admin").status() == 401

    owner = scene.log_in_with("admin", "a new password")
    expect owner.id == admin.id
    owner.appoint(an)

    start(["ADMIN_RESET=", "ADMIN_PASSWORD=admin password"])
    expect owner.is_logged_in() and scene.log_in_with("admin", "a new password").id == admin.id
    expect scene.try_log_in("admin").status() == 401
  })
}

// Returns what the server said.
fn refused_reset(name: Str, password: Str) -> Text {
  server = start_command("ADMIN_RESET=1 ADMIN_NAME='{name}' ADMIN_PASSWORD='{password}'")
  expect server.wait_for_exit(1m) == 2
  server.stderr()
}

test "a reset fails, and changes no account, unless it has an admin's name and a good password" {
  with_server(() => {
    (admin, an) = (scene.log_in("admin"), sign_up("an"))
    admin.appoint(an)
    kill()

    (name, password, why) = each(
      ("An", "a new password", "ADMIN_NAME"),
      ("nobody", "nobody password", "ADMIN_NAME"),
      ("", "a new password", "ADMIN_NAME"),
      ("admin", "x", "too short"),
      ("admin", "password", "too common"),
      ("admin", "", "ADMIN_PASSWORD"),
    )

    expect refused_reset(name, password).contains(why)

    start([])
    expect admin.is_logged_in() and an.is_logged_in()
    expect scene.log_in("admin").id == admin.id and scene.log_in("an").id == an.id
    expect scene.try_log_in("nobody").status() == 401
  })
}

data Account { password: Text, session: Person }

const admins: List<Text> = ["admin", "Straßenbaü"]
const everyone: List<Text> = admins + ["an", "bo"]

// The last few are like the second admin's name, and `/join` refuses some of them for that.
const passwords: List<Text> = [
  "admin password",
  "a new password",
  " 一个很长的新密码 ",
  "1234567",
  "iloveyou",
  "straßenbaü",
  "STRASSENBAU\u{308}",
  "Straßenbau",
  "Ｓtraßenbaü",
]

// Whatever has leaked, only the owner's last reset says who gets in as an admin.
test "after any starts, each account opens to just its latest password and the sessions since" (
  seed: u32,
) {
  set_time_limit(120s)
  with_server(() => {
    start(["ADMIN_NAME={admins[1]}", "ADMIN_PASSWORD={admins[1]} password"])
    scene.log_in("admin").appoint(sign_up("an"))
    _ = sign_up("bo")
    var rng = random.new(seed), accounts = Map<Text, Account>(), ended = List<Person>()
    for name in everyone {
      accounts[name] = Account { password: "{name} password", session: scene.log_in(name) }
    }

    for _ in 0..4 {
      (name, password) = (rng.sample(admins + everyone, 1)[0], rng.sample(passwords, 1)[0])
      is_allowed = scene.try_enter("/join", name, password).text_at("error") == "taken"
      power_loss()
      if rng.chance(0.2) {
        start([
          "ADMIN_RESET={rng.sample(["", "0"], 1)[0]}",
          "ADMIN_NAME={name}",
          "ADMIN_PASSWORD={password}",
        ])
      } else if admins.has(name) and is_allowed {
        start(["ADMIN_RESET=1", "ADMIN_NAME={name}", "ADMIN_PASSWORD={password}"])
        was = accounts[name]
        expect (scene.try_enter("/login", name, was.password).status() == 200)
          == (was.password == password)
        accounts[name] = Account { password, session: scene.log_in_with(name, password) }
        ended.push(was.session)
        expect accounts[name].session.id == was.session.id
      } else {
        _ = refused_reset(name, password)
        start(["ADMIN_RESET="])
      }

      expect ended.all(session => not session.is_logged_in())
      for each_name, account in accounts {
        expect account.session.is_logged_in()
        expect scene.log_in_with(each_name, account.password).id == account.session.id
      }

      expect (scene.try_enter("/login", name, password).status() == 200)
        == (password == accounts[name].password)
    }
  })
}

test "a reset refuses a password that's like the admin's name just when /join does" {
  with_server(() => {
    name = "Siteß-fish-é-σ"
    start(["ADMIN_NAME={name}", "ADMIN_PASSWORD={name} password"])
    password = each(
      name,
      "SITESS-FISH-E\u{301}-Σ",
      "ſıteẞ-fİsh-é-ς",
      "Siteß-ﬁsh-é-σ",
      "Siteß-fish-e-σ",
      "Ｓiteß-fish-é-σ",
      " {name}\u{3000}",
      "{name}\u{200b}",
    )

    is_allowed = scene.try_enter("/join", name, password).text_at("error") == "taken"
    kill()
    if is_allowed {
      start(["ADMIN_RESET=1", "ADMIN_PASSWORD={password}"])
      expect scene.log_in_with(name, password).is_logged_in()
    } else {
      expect refused_reset(name, password).contains("can't be the admin's name")
    }
  })
}

test "whatever fails during a reset, the old password and its sessions end together" {
  set_time_limit(120s)
  with_server(() => {
    admin = scene.log_in("admin")
    kill()
    simulate(() => {
      server = start_command("ADMIN_RESET=1 ADMIN_PASSWORD='a new password'")
      if server.wait_for_exit(1s) is none { server.signal(:kill) }
    })

    start([])
    is_reset = scene.try_enter("/login", "admin", "a new password").status() == 200
    expect admin.is_logged_in() != is_reset
    expect scene.try_log_in("admin").status() == if is_reset { 401 } else { 200 }
  })
}

test "logging out ends just that session, also after a restart" {
  with_server(() => {
    _ = sign_up("an")
    (first, second) = (scene.log_in("an"), scene.log_in("an"))
    expect first.client.post("/logout", "").status() == 204
    if each(false, true) { restart() }
    expect not first.is_logged_in() and second.is_logged_in()
  })
}

test "ADMIN_RESET may be a word for yes or no, and any other stops the start" {
  with_server(() => {
    admin = scene.log_in("admin")
    kill()
    server = start_command("ADMIN_RESET=maybe ADMIN_PASSWORD='a new password'")
    expect server.wait_for_exit(1m) == 2 and server.stderr().contains("ADMIN_RESET")

    start(["ADMIN_RESET=off", "ADMIN_PASSWORD=a new password"])
    expect admin.is_logged_in() and scene.log_in("admin").id == admin.id
    expect scene.try_enter("/login", "admin", "a new password").status() == 401

    restart(["ADMIN_RESET=yes", "ADMIN_PASSWORD=a new password"])
    expect scene.log_in_with("admin", "a new password").id == admin.id
    expect scene.try_log_in("admin").status() == 401 and not admin.is_logged_in()
  })
}
