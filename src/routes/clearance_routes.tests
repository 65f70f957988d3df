import json
import tasks
import server/scenarios { wait }
import /src/community { Community }
import /src/scene { column, created, refusal, restart, with_server }

with scenarios

// An, Bo and Cy are one ring, and Di, En and Fu are another. Gu has no votes.
fn with_two_rings(play: fn(edit Community)) {
  with_server(() => {
    var community = Community("gu")
    community.admit("an bo cy di en fu")
    for ring in [["an", "bo", "cy"], ["di", "en", "fu"]] {
      for i, voter in ring { community.praise(voter, ring[(i + 1) % 3], 5) }
    }

    play(edit community)
  })
}

fn Community.clear(self, names: Str) -> Text { @admin.clear(@ids(names)) }
fn Community.in_force(self) -> List<Text> { column(@admin.client.get("/clearances"), "id") }

// The groups in `GET /rings`, in order of their members' names.
fn Community.groups(self) -> List<Text> {
  @rings().map(ring => ring.keys().sorted().join(" ")).sorted()
}

test "a clearance is listed as it was made, also after a restart" {
  with_two_rings(it => {
    members = it.ids("cy gu an")
    made = it.admin.try_clearance(members)
    expect made.body
      == json.object()
        .put("id", created(made))
        .put("moderator", it.admin.id)
        .put("members", members)
        .put("reason", "已核实")
        .put("made_at", made.text_at("made_at"))
        .finish()
    expect made.text_at("made_at").starts_with("2027-03-01T09:")

    if each(false, true) { restart() }
    expect it.admin.client.get("/clearances").json_at("items") == "[{made.body}]"
  })
}

test "clearances are paged, newest first" {
  with_two_rings(it => {
    (older, newer) = (it.clear("an bo"), it.clear("an bo"))
    first = it.admin.client.get("/clearances?limit=1")
    second = it.admin.client.get("/clearances?limit=1&from={first.text_at("next")}")
    expect first.text_at("items.0.id") == newer and second.text_at("items.0.id") == older
  })
}

test "a clearance is refused for the first reason that applies" {
  with_two_rings(it => {
    (admin, an, bo) = (it.admin, it.appoint("an"), it.people["bo"])
    expect refusal(an.try_clearance(it.ids("an bo cy"))) == (403, "own_group")
    expect refusal(admin.try_clearance([admin.id, bo.id])) == (403, "own_group")
    for id in ["x", "", "bo", bo.id[..31], an.id.upper_ascii(), "\u{0}", "长".repeat(20_000)] {
      expect refusal(an.try_clearance([an.id, id])) == (400, "unknown_member")
    }

    most = List.filled_by(199, i => "{i}") + [an.id]
    expect refusal(an.try_clearance(most)) == (400, "unknown_member")
    for members in [[], [an.id], most + [bo.id], it.ids("bo bo cy"), [an.id, "x", "x"]] {
      expect refusal(an.try_clearance(members)) == (400, "bad_request")
    }

    for reason in ["", "\u{3000}", "长".repeat(501)] {
      expect refusal(an.try_clearance(it.ids("di en"), reason)) == (400, "bad_request")
    }

    for reply in [
      bo.try_clearance(it.ids("di en fu")),
      bo.client.get("/clearances"),
      bo.try_withdrawal("x"),
    ] {
      expect reply.status() == 403
    }

    expect it.in_force().is_empty()

    made = an.clear(it.ids("di en fu"))
    expect bo.try_withdrawal(made).status() == 403 and it.in_force() == [made]
    expect it.groups() == ["an bo cy"]
  })
}

test "any moderator withdraws a clearance, once" {
  with_two_rings(it => {
    made = it.clear("an bo cy")
    moderator = it.appoint(each("gu", "an"))
    moderator.withdraw(made)
    if each(false, true) { restart() }
    expect it.in_force().is_empty() and it.groups() == ["an bo cy", "di en fu"]
    for id in [made, "x", "x".repeat(4_000)] { expect moderator.try_withdrawal(id).status() == 404 }
  })
}

test "a clearance outlasts its maker's dismissal, and the withdrawal of another" {
  with_two_rings(it => {
    gu = it.appoint("gu")
    (kept, other) = (gu.clear(it.ids("an bo cy")), it.clear("an bo cy"))
    it.admin.dismiss(gu)
    it.admin.withdraw(other)
    expect it.in_force() == [kept] and it.groups() == ["di en fu"]
  })
}

test "a cleared group leaves the rings and keeps its scores, even after it casts more votes" {
  with_two_rings(it => {
    an = it.people["an"]
    expect it.groups() == ["an bo cy", "di en fu"]
    made = it.clear("an bo cy")
    if each(false, true) { restart() }
    if each(false, true) { it.praise("an", "bo", 1) }
    expect it.in_force() == [made] and it.groups() == ["di en fu"]
    expect an.score(it.math) == "50.00" and an.privileges(it.math) == `["editing"]`
  })
}

test "two clearances don't add up, and one can cover several groups" {
  with_two_rings(it => {
    before = it.admin.client.get("/rings").body
    (first, second) = (it.clear("an bo"), it.clear("bo cy gu"))
    expect it.admin.client.get("/rings").body == before and it.groups() == ["an bo cy", "di en fu"]

    all_seven = it.clear("an bo cy di en fu gu")
    expect it.groups().is_empty() and it.in_force() == [all_seven, second, first]
  })
}

test "a cleared group that gains a member is shown whole" {
  with_two_rings(it => {
    _ = it.clear("an bo cy")
    it.praise("cy", "gu", 5)
    it.praise("gu", "an", 5)
    expect it.groups() == ["an bo cy gu", "di en fu"]
  })
}

test "clearing a ring inside a larger one leaves the larger, and clearing that leaves neither" {
  with_two_rings(it => {
    for (voter, author) in [("an", "bo"), ("bo", "cy"), ("cy", "an")] {
      it.praise(voter, author, 5)
    }

    for (voter, author) in [("cy", "gu"), ("gu", "an")] { it.praise(voter, author, 5) }
    expect it.groups() == ["an bo cy", "an bo cy gu", "di en fu"]
    (names, left) = each<(Str, List<Text>)>(
      ("an bo cy", ["an bo cy gu", "di en fu"]),
      ("an bo cy gu", ["di en fu"]),
    )

    _ = it.clear(names)
    expect it.groups() == left
  })
}

test "a group can be cleared before it's flagged" {
  with_two_rings(it => {
    it.admit("hu wu")
    made = it.clear("gu hu wu")
    for (voter, author) in [("gu", "hu"), ("hu", "wu"), ("wu", "gu")] {
      it.praise(voter, author, 5)
    }

    expect it.groups() == ["an bo cy", "di en fu"]

    it.admin.withdraw(made)
    expect it.admin.client.get("/rings").int_at("rings.size") == 3
  })
}

test "a clearance doesn't hide a ring that's certain to be flagged, or a group that has one" {
  with_two_rings(it => {
    it.admit("hu")
    _ = it.clear("an bo cy gu hu")
    expect it.groups() == ["di en fu"]

    for (voter, author) in [("gu", "hu"), ("hu", "gu")] { it.praise(voter, author, 15) }
    expect it.groups() == ["di en fu", "gu hu"]

    _ = it.clear("gu hu")
    if each(false, true) { restart() }
    expect it.groups() == ["di en fu", "gu hu"]

    for (voter, author) in [("bo", "an"), ("an", "cy")] { it.praise(voter, author, 5) }
    expect it.groups() == ["an bo cy", "di en fu", "gu hu"]
  })
}

test "a cleared group is shown whole while a smaller ring within it is certain to be flagged" {
  with_two_rings(it => {
    _ = it.clear("an bo cy")
    it.praise("an", "bo", 1)
    returned = it.people["bo"].praise(it.people["an"], [it.math], 6)
    expect it.groups() == ["an bo", "an bo cy", "di en fu"]

    _ = it.admin.strike(returned)
    expect it.groups() == ["di en fu"]
  })
}

test "a cleared group's votes can be struck, as a ring or by id, and the clearance stays" {
  with_two_rings(it => {
    Community { admin, math, .. } = it
    an = it.people["an"]
    made = it.clear("an bo cy")
    if each(false, true) {
      _ = admin.strike(admin.votes_received_by(an))
    } else {
      strike = admin.try_ring_strike(it.ids("an bo cy"))
      expect strike.status() == 201 and strike.int_at("effect.vote_count") == 15
    }

    expect an.score(math) == "0.00" and an.privileges(math) == "[]" and it.in_force() == [made]
  })
}

test "when two moderators withdraw a clearance as it's made again, one does, and the new one stays" {
  with_two_rings(it => {
    (made, moderators) = (it.clear("an bo cy"), [it.admin, it.appoint("gu")])
    (statuses, again) = simulate(only: [], () => {
      tasks.all(
        () => tasks.map_index(2, i => moderators[i].try_withdrawal(made).status()),
        () => it.clear("an bo cy"),
      )
    })

    expect statuses.sorted() == [204, 404]
    expect it.in_force() == [again] and it.groups() == ["di en fu"]
  })
}

test "whatever fails, a clearance is saved whole or not at all, and is made once when it's retried" {
  set_time_limit(120s)
  with_two_rings(it => {
    retrying = it.admin.retrying()
    reply = simulate(() => retrying.try_clearance(it.ids("an bo cy")))
    wait(1m)

    is_saved = it.in_force().size == 1
    if reply.end is :status(201) { expect is_saved }
    expect it.groups().has("an bo cy") != is_saved

    made = retrying.clear(it.ids("an bo cy"))
    expect it.in_force() == [made] and it.groups() == ["di en fu"]
  })
}
