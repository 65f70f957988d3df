import json
import server/scenarios
import /src/community { Community, Tallies }
import /src/scene { close, created, decide, log_in, refusal, sign_up, with_server }

with scenarios

test "a ring is flagged, and striking its votes lists the question that it closed" {
  with_server(() => {
    admin = log_in("admin")
    math = admin.add_topic("数学")
    ring = [sign_up("an"), sign_up("bo"), sign_up("chen")].sorted_by(it => it.id[..])
    for i, voter in ring { _ = voter.praise(ring[(i + 1) % 3], [math], 10) }
    _ = admin.praise(ring[0], [math], 1)
    _ = ring[0].praise(admin, [math], 1)
    expect ring[1].try_vote(ring[0].answer(admin.ask([math])), "down").status() == 201

    closing = decide(ring, admin.ask([math]), close)

    flagged = admin.client.get("/rings")
    expect flagged.int_at("rings.size") == 1 and flagged.int_at("rings.0.members.size") == 3
    expect flagged.json_at("rings.0.members.0")
      == json.object()
        .put("id", ring[0].id)
        .put("up_votes_inside", 10)
        .put("up_votes_cast", 11)
        .finish()

    expect refusal(admin.try_ring_strike([ring[0].id, "nobody"])) == (400, "unknown_member")
    strike = created(admin.try_ring_strike(ring.map(it => it.id)))
    expect admin.unsupported_after(strike) == [closing]
    expect admin.client.get("/rings").int_at("rings.size") == 0

    // Down votes, and votes to and from outsiders, still count.
    expect ring.map(it => it.score(math)) == ["8.00", "0.00", "0.00"]
      and admin.score(math) == "10.00"
  })
}

// Members go by names such as "c1".
fn names(prefix: Str, count: Size) -> List<Text> { List.filled_by(count, i => "{prefix}{i + 1}") }

fn Community.exchange(edit self, one: Str, other: Str) {
  @vote(one, other)
  @vote(other, one)
}

// Each member votes for those who are these steps further around the circle.
fn Community.add_circle(edit self, members: [Text], steps: [Int]) {
  @admit(members.join(" "))
  for i, voter in members {
    for step in steps { @vote(voter, members[(i + step).floor_mod(members.size)]) }
  }
}

fn Community.add_club(edit self, members: [Text]) {
  @add_circle(members, List.filled_by(members.size - 1, i => i + 1))
}

fn town() -> Community {
  var community = Community("asker")
  community.add_circle(names("h", 60), [-3, -2, -1, 1, 2, 3])
  community
}

fn tallies(members: [Text], inside: Int, cast: Int) -> Tallies {
  Map.of(members, name => (name, (inside, cast)))
}

// A club whose first member has also voted for one outsider.
fn club_with_contact(members: [Text]) -> Tallies {
  var expected = tallies(members, members.size - 1, members.size - 1)
  expected[members[0]] = (members.size - 1, members.size)
  expected
}

test "a club stays flagged when a member exchanges votes with an outsider, until it's struck" {
  with_server(() => {
    var community = town()
    expect community.rings().is_empty()

    club = names("c", 11)
    community.add_club(club)
    expect community.rings() == [tallies(club, 10, 10)]

    community.exchange("c1", "h1")
    expect community.rings() == [club_with_contact(club)]

    strike = community.admin.try_ring_strike(community.ids(club.join(" ")))
    expect strike.int_at("effect.vote_count") == 110
    expect community.people["c1"].score(community.math) == "10.00"
    expect community.people["c2"].score(community.math) == "0.00"
    expect community.rings().is_empty()
  })
}

test "a club is flagged when every member exchanges votes with five outsiders" {
  with_server(() => {
    var community = town()
    community.add_club(names("c", 11))
    for i in 1..=11 {
      for step in 0..=44 by 11 { community.exchange("c{i}", "h{i + step}") }
    }

    expect community.rings() == [tallies(names("c", 11), 10, 15)]
  })
}

test "a club is flagged without the member who gives it just half of their votes" {
  with_server(() => {
    var community = town()
    club = names("c", 11)
    community.add_club(club)
    for i in 1..=55 by 6 { community.exchange("c1", "h{i}") }
    expect community.rings() == [tallies(club[1..], 9, 10)]
  })
}

test "a club of fifty with an outside contact is flagged whole" {
  with_server(() => {
    var community = town()
    community.add_club(names("c", 50))
    community.exchange("c1", "h1")
    expect community.rings() == [club_with_contact(names("c", 50))]
  })
}

test "two clubs with outside contacts are two rings" {
  with_server(() => {
    var community = town()
    clubs = [names("c", 11), names("d", 11)]
    for club in clubs { community.add_club(club) }
    community.exchange("c1", "h1")
    community.exchange("d1", "h30")

    flagged = community.rings()
    expect flagged.size == 2 and clubs.all(club => flagged.has(club_with_contact(club)))
  })
}

test "a circle whose votes are never returned is flagged despite an outside contact" {
  with_server(() => {
    var community = town()
    circle = names("c", 21)
    community.add_circle(circle, List.filled_by(10, i => i + 1))
    community.exchange("c1", "h1")

    var expected = tallies(circle, 10, 10)
    expected["c1"] = (10, 11)
    expect community.rings() == [expected]
  })
}

test "all 25 rings are flagged when each hangs from the one before" {
  set_time_limit(120s)
  with_server(() => {
    var community = town(), expected = List<Tallies>()
    community.admit("z " + names("k", 25).join(" "))
    for i in 1..=25 {
      teams = ["A", "B", "C"].map(team => names("{team}{i}-", 5))
      members = teams[0] + teams[1] + teams[2]
      community.admit(members.join(" "))
      for n, team in teams {
        for voter in team {
          for author in teams[(n + 1) % 3] { community.vote(voter, author) }
        }
      }

      community.vote(members[0], "k{i}")
      community.exchange("k{i}", "z")
      if i > 1 {
        for author in names("A{i - 1}-", 5) { community.vote("k{i}", author) }
      }

      var ring = tallies(members, 5, 5)
      ring[members[0]] = (5, 6)
      expected.push(ring)
    }

    for author in names("h", 50) { community.vote("z", author) }
    community.vote("h1", "z")

    flagged = community.rings()
    expect flagged.size == 25 and expected.all(ring => flagged.has(ring))
  })
}
