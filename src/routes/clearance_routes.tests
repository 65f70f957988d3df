import json
import tasks
import server/scenarios { wait }
import /src/scene { Person, column, created, log_in, refusal, restart, sign_up, with_server }

with scenarios

// An, Bo and Cy are one ring, and Di, En and Fu are another. Gu has no votes.
data Town { admin: Person, math: Text, people: Map<Text, Person> }

fn with_town(play: fn(Town)) {
  with_server(() => {
    admin = log_in("admin")
    var town = Town { admin, math: admin.add_topic("数学"), people: Map() }
    for name in "an bo cy di en fu gu".words() { town.people[name] = sign_up(name) }
    for ring in [["an", "bo", "cy"], ["di", "en", "fu"]] {
      for i, voter in ring { town.praise(voter, ring[(i + 1) % 3], 5) }
    }

    play(town)
  })
}

fn Town.praise(self, voter: Str, author: Str, count: Size) {
  _ = @people[voter].praise(@people[author], [@math], count)
}

fn Town.ids(self, names: Str) -> List<Text> { names.words().map(name => @people[name].id) }
fn Town.clear(self, names: Str) -> Text { @admin.clear(@ids(names)) }

fn Town.appoint(self, name: Str) -> Person {
  @admin.appoint(@people[name])
  @people[name]
}

fn Town.in_force(self) -> List<Text> { column(@admin.client.get("/clearances"), "id") }

// The groups in `GET /rings`, in order of their members' names.
fn Town.shown(self) -> List<Text> {
  name_of = Map.of(@people.keys(), name => (@people[name].id, name))
  rings = json.parse(@admin.client.get("/rings").body).at("rings").items().map(ring => {
    ring.at("members").items().map(member => name_of[member.at("id").text()]).sorted().join(" ")
  })

  rings.sorted()
}

test "a clearance is listed as it was made, also after a restart" {
  with_town(it => {
    members = it.ids("cy gu an")
    made = it.admin.try_clearance(members)
    expect made.body
      == json.object()
        .put("id", created(made))
        .put("moderator", it.admin.id)
        .put("members", members)
        .put("reason", "已核实")
        .put("made_at", made.text_at("made_at"))
        .finish()
    expect made.text_at("made_at").starts_with("2027-03-01T09:")

    if each(false, true) { restart() }
    expect it.admin.client.get("/clearances").json_at("items") == "[{made.body}]"
  })
}

test "clearances are paged, newest first" {
  with_town(it => {
    (older, newer) = (it.clear("an bo"), it.clear("an bo"))
    first = it.admin.client.get("/clearances?limit=1")
    second = it.admin.client.get("/clearances?limit=1&from={first.text_at("next")}")
    expect first.text_at("items.0.id") == newer and second.text_at("items.0.id") == older
  })
}

test "a clearance is refused for the first reason that applies" {
  with_town(it => {
    (admin, an, bo) = (it.admin, it.appoint("an"), it.people["bo"])
    expect refusal(an.try_clearance(it.ids("an bo cy"))) == (403, "own_group")
    expect refusal(admin.try_clearance([admin.id, bo.id])) == (403, "own_group")
    for id in ["x", "", "bo", bo.id[..31], an.id.upper_ascii(), "\u{0}", "长".repeat(20_000)] {
      expect refusal(an.try_clearance([an.id, id])) == (400, "unknown_member")
    }

    most = List.filled_by(199, i => "{i}") + [an.id]
    expect refusal(an.try_clearance(most)) == (400, "unknown_member")
    for members in [[], [an.id], most + [bo.id], it.ids("bo bo cy"), [an.id, "x", "x"]] {
      expect refusal(an.try_clearance(members)) == (400, "bad_request")
    }

    for reason in ["", "\u{3000}", "长".repeat(501)] {
      expect refusal(an.try_clearance(it.ids("di en"), reason)) == (400, "bad_request")
    }

    for reply in [
      bo.try_clearance(it.ids("di en fu")),
      bo.client.get("/clearances"),
      bo.try_withdrawal("x"),
    ] {
      expect reply.status() == 403
    }

    expect it.in_force().is_empty()

    made = an.clear(it.ids("di en fu"))
    expect bo.try_withdrawal(made).status() == 403 and it.in_force() == [made]
    expect it.shown() == ["an bo cy"]
  })
}

test "any moderator withdraws a clearance, once" {
  with_town(it => {
    made = it.clear("an bo cy")
    moderator = it.appoint(each("gu", "an"))
    moderator.withdraw(made)
    if each(false, true) { restart() }
    expect it.in_force().is_empty() and it.shown() == ["an bo cy", "di en fu"]
    for id in [made, "x", "x".repeat(4_000)] { expect moderator.try_withdrawal(id).status() == 404 }
  })
}

test "a clearance outlasts its maker's dismissal, and the withdrawal of another" {
  with_town(it => {
    gu = it.appoint("gu")
    (kept, other) = (gu.clear(it.ids("an bo cy")), it.clear("an bo cy"))
    it.admin.dismiss(gu)
    it.admin.withdraw(other)
    expect it.in_force() == [kept] and it.shown() == ["di en fu"]
  })
}

test "a cleared group leaves the rings and keeps its scores, even after it casts more votes" {
  with_town(it => {
    an = it.people["an"]
    expect it.shown() == ["an bo cy", "di en fu"]
    made = it.clear("an bo cy")
    if each(false, true) { restart() }
    if each(false, true) { it.praise("an", "bo", 1) }
    expect it.in_force() == [made] and it.shown() == ["di en fu"]
    expect an.score(it.math) == "50.00" and an.privileges(it.math) == `["editing"]`
  })
}

test "two clearances don't add up, and one can cover several groups" {
  with_town(it => {
    before = it.admin.client.get("/rings").body
    (first, second) = (it.clear("an bo"), it.clear("bo cy gu"))
    expect it.admin.client.get("/rings").body == before and it.shown() == ["an bo cy", "di en fu"]

    all_seven = it.clear("an bo cy di en fu gu")
    expect it.shown().is_empty() and it.in_force() == [all_seven, second, first]
  })
}

test "a cleared group that gains a member is shown whole" {
  with_town(it => {
    _ = it.clear("an bo cy")
    it.praise("cy", "gu", 5)
    it.praise("gu", "an", 5)
    expect it.shown() == ["an bo cy gu", "di en fu"]
  })
}

test "clearing a ring inside a larger one leaves the larger, and clearing that leaves neither" {
  with_town(it => {
    for (voter, author) in [("an", "bo"), ("bo", "cy"), ("cy", "an")] {
      it.praise(voter, author, 5)
    }

    for (voter, author) in [("cy", "gu"), ("gu", "an")] { it.praise(voter, author, 5) }
    expect it.shown() == ["an bo cy", "an bo cy gu", "di en fu"]
    (names, left) = each<(Str, List<Text>)>(
      ("an bo cy", ["an bo cy gu", "di en fu"]),
      ("an bo cy gu", ["di en fu"]),
    )

    _ = it.clear(names)
    expect it.shown() == left
  })
}

test "a group can be cleared before it's flagged" {
  with_town(it => {
    ring = [it.people["gu"], sign_up("hu"), sign_up("wu")]
    made = it.admin.clear(ring.map(member => member.id))
    for i, voter in ring { _ = voter.praise(ring[(i + 1) % 3], [it.math], 5) }
    expect it.shown() == ["an bo cy", "di en fu"]

    it.admin.withdraw(made)
    expect it.admin.client.get("/rings").int_at("rings.size") == 3
  })
}

test "a clearance doesn't hide a ring that's certain to be flagged, or a group that has one" {
  with_town(town => {
    var it = copy town
    it.people["hu"] = sign_up("hu")
    _ = it.clear("an bo cy gu hu")
    expect it.shown() == ["di en fu"]

    for (voter, author) in [("gu", "hu"), ("hu", "gu")] { it.praise(voter, author, 15) }
    expect it.shown() == ["di en fu", "gu hu"]

    _ = it.clear("gu hu")
    if each(false, true) { restart() }
    expect it.shown() == ["di en fu", "gu hu"]

    for (voter, author) in [("bo", "an"), ("an", "cy")] { it.praise(voter, author, 5) }
    expect it.shown() == ["an bo cy", "di en fu", "gu hu"]
  })
}

test "a cleared group is shown whole while a smaller ring within it is certain to be flagged" {
  with_town(it => {
    _ = it.clear("an bo cy")
    it.praise("an", "bo", 1)
    returned = it.people["bo"].praise(it.people["an"], [it.math], 6)
    expect it.shown() == ["an bo", "an bo cy", "di en fu"]

    _ = it.admin.strike(returned)
    expect it.shown() == ["di en fu"]
  })
}

test "a cleared group's votes can be struck, as a ring or by id, and the clearance stays" {
  with_town(it => {
    Town { admin, math, .. } = it
    an = it.people["an"]
    made = it.clear("an bo cy")
    if each(false, true) {
      _ = admin.strike(admin.votes_received_by(an))
    } else {
      strike = admin.try_ring_strike(it.ids("an bo cy"))
      expect strike.status() == 201 and strike.int_at("effect.vote_count") == 15
    }

    expect an.score(math) == "0.00" and an.privileges(math) == "[]" and it.in_force() == [made]
  })
}

test "when two moderators withdraw a clearance as it's made again, one does, and the new one stays" {
  with_town(it => {
    (made, moderators) = (it.clear("an bo cy"), [it.admin, it.appoint("gu")])
    (statuses, again) = simulate(only: [], () => {
      tasks.all(
        () => tasks.map_index(2, i => moderators[i].try_withdrawal(made).status()),
        () => it.clear("an bo cy"),
      )
    })

    expect statuses.sorted() == [204, 404]
    expect it.in_force() == [again] and it.shown() == ["di en fu"]
  })
}

test "whatever fails, a clearance is saved whole or not at all, and is made once when it's retried" {
  set_time_limit(120s)
  with_town(it => {
    retrying = it.admin.retrying()
    reply = simulate(() => retrying.try_clearance(it.ids("an bo cy")))
    wait(1m)

    is_saved = it.in_force().size == 1
    if reply.end is :status(201) { expect is_saved }
    expect it.shown().has("an bo cy") != is_saved

    made = retrying.clear(it.ids("an bo cy"))
    expect it.in_force() == [made] and it.shown() == ["di en fu"]
  })
}
