import graph
import random
import tasks
import ./rings/certain_rings

fn give(edit ties: Ties, voter: Str, author: Str, count: Int) {
  if voter != author {
    ties.get_or_insert(voter, Map()).get_or_insert(author, 0) += count
  }
}

fn rings_among(given: [(Str, Str, Int)]) -> List<Text> {
  var ties: Ties = Map()
  for (voter, author, count) in given { give(edit ties, voter, author, count) }
  find(ties).map(ring => ring.join(" "))
}

expect rings_among([]).is_empty()

test "each member has to give the ring five votes, and more than half of theirs" {
  expect rings_among([("a", "b", 5), ("b", "a", 5), ("a", "x", 4)]) == ["a b"]
  expect rings_among([("a", "b", 5), ("b", "a", 5), ("a", "x", 5)]).is_empty()
  expect rings_among([("a", "b", 4), ("b", "a", 9)]).is_empty()
}

test "votes that go around a circle make a ring, and a fan who gets none back isn't in it" {
  expect rings_among([("a", "b", 5), ("b", "c", 5), ("c", "a", 5), ("fan", "a", 9)]) == ["a b c"]
}

test "a ring can't rest on a member who mostly votes elsewhere" {
  expect rings_among([("a", "b", 5), ("b", "c", 5), ("c", "a", 5), ("c", "x", 9)]).is_empty()
}

// Its members each vote for twenty others at random.
fn community() -> Ties {
  var ties: Ties = Map(), rng = random.new(1)
  for voter in 0..2_000 {
    for _ in 0..20 { give(edit ties, "m{voter}", "m{rng.below(2_000)}", 1) }
  }

  ties
}

test "rings are found when they also trade votes with a community, and the community isn't one" {
  var ties = community()
  expect find(ties).is_empty()

  circle = List.filled_by(4, i => "circle{i}")
  for i, voter in circle { give(edit ties, voter, circle[(i + 1) % 4], 8) }
  club = List.filled_by(30, i => "club{i.zero_pad(2)}")
  add_club(edit ties, club)

  for i, member in circle + club {
    give(edit ties, member, "m{i}", 2)
    give(edit ties, "m{i + 100}", member, 1)
  }

  expect find(ties) == [circle, club]
}

type Few = Int where 0 <= it <= 5
type Count = Int where 1 <= it <= 9

test "everyone in a ring does mostly vote for the others" (given: List<(Few, Few, Count)>) {
  var ties: Ties = Map()
  for (voter, author, count) in given { give(edit ties, "{voter}", "{author}", count) }

  for ring in find(ties) {
    for member in ring {
      cast = given.filter(((voter, author, _)) => "{voter}" == member and voter != author)
      inside = cast.filter(((_, author, _)) => ring.has("{author}")).sum(it => it.2)
      expect inside >= 5 and inside * 2 > cast.sum(it => it.2)
    }
  }
}

// README.md's definitions, written plainly. They call nothing of the search's.

fn count_given(ties: Ties, voter: Str, author: Str) -> Int { ties.get(voter)?.get(author) else 0 }

fn leads_to_all(ties: Ties, start: Text, group: [Text]) -> Bool {
  var reached: List<Text> = [start], next = 0
  while next < reached.size {
    for member in group {
      if count_given(ties, reached[next], member) > 0 { reached.push_unique(member) }
    }

    next += 1
  }

  reached.size == group.size
}

fn is_ring(ties: Ties, group: [Text]) -> Bool {
  2 <= group.size <= 50
    and group.all(member => {
      inside = group.sum(other => count_given(ties, member, other))
      inside >= 5 and inside * 2 > ties[member].values().sum()
    })
    and group.all(member => leads_to_all(ties, member, group))
}

// The check is only proved to refuse what isn't a ring. Refusing one that is would fail the list.
test "of all the groups among six members, the check confirms just the rings" (seed: u32) {
  var ties: Ties = Map(), rng = random.new(seed)
  six = names("s", 6)
  for voter in six {
    for _ in 0..rng.between(1, 3) {
      give(edit ties, voter, rng.sample(six.filter(it => it != voter), 1)[0], rng.between(1, 9))
    }
  }

  for choice in 0..64 {
    group = List.filled_by(6, i => i).filter(i => ((choice >> i) & 1) == 1).map(i => six[i])
    expect ring_check.confirms(ties, group) == is_ring(ties, group)
  }
}

test "the check refuses two rings as one, a member who's listed twice, and 51 members" {
  var ties: Ties = Map()
  (one, other, crowd) = (names("a", 6), names("b", 6), names("c", 51))
  for club in [one, other, crowd] { add_club(edit ties, club) }
  expect ring_check.confirms(ties, one) and ring_check.confirms(ties, crowd[1..])
  expect not ring_check.confirms(ties, one + one) and not ring_check.confirms(ties, crowd)

  give(edit ties, "a03", "b04", 1)
  expect not ring_check.confirms(ties, one + other) and not ring_check.confirms(ties, other + one)
  give(edit ties, "b02", "a01", 1)
  expect ring_check.confirms(ties, one + other)
}

fn is_certain(ties: Ties, group: [Text]) -> Bool {
  is_ring(ties, group) and group.any(hub => {
    partners = ties[hub].keys().filter(other => count_given(ties, other, hub) > 0)
    partners.size <= 49 and group.all(member => member == hub or partners.has(member))
  })
}

test "of all the groups among six members, just those with a certain ring have one found" (
  seed: u32,
) {
  var ties: Ties = Map(), rng = random.new(seed)
  six = names("s", 6)
  for voter in six {
    for author in six {
      if rng.chance(0.7) { give(edit ties, voter, author, rng.between(1, 60)) }
    }

    for outsider in names("m", rng.between(43, 48)) { exchange(edit ties, voter, outsider) }
  }

  groups = List.filled_by(64, choice => {
    List.filled_by(6, i => i).filter(i => ((choice >> i) & 1) == 1).map(i => six[i])
  })

  certain = groups.filter(group => is_certain(ties, group))
  for group in groups {
    expect certain_rings.any_within(ties, group) == certain.any(ring => is_flagged([group], ring))
  }
}

fn is_flagged(flagged: [List<Text>], group: [Text]) -> Bool {
  flagged.any(ring => group.all(member => ring.has(member)))
}

fn exchange(edit ties: Ties, one: Str, other: Str) {
  give(edit ties, one, other, 1)
  give(edit ties, other, one, 1)
}

fn names(prefix: Str, count: Size) -> List<Text> {
  List.filled_by(count, i => "{prefix}{i.zero_pad(2)}")
}

// Sixty members in a circle, who each exchange votes with the three on either side.
fn town() -> Ties {
  var ties: Ties = Map()
  members = names("m", 60)
  for i, member in members {
    for step in 1..=3 { exchange(edit ties, member, members[(i + step) % 60]) }
  }

  ties
}

test "of all the groups among six members, each certain ring is flagged" (seed: u32) {
  var ties = town(), rng = random.new(seed)
  six = names("s", 6)
  for voter in six {
    for author in six {
      if rng.chance(0.8) { give(edit ties, voter, author, rng.between(1, 3)) }
    }

    for _ in 0..rng.below(5) { exchange(edit ties, voter, names("m", 60)[rng.below(60)]) }
  }

  flagged = find(ties)
  expect flagged.all(ring => is_ring(ties, ring))
  for choice in 0..64 {
    group = List.filled_by(6, i => i).filter(i => ((choice >> i) & 1) == 1).map(i => six[i])
    if is_certain(ties, group) { expect is_flagged(flagged, group) }
  }
}

// Each hub gives the others one vote, and gets several back. They also exchange as many votes with
// the town as leaves them a ring, and the hub with no more than 49 members.
test "a ring around a hub is flagged at any size, with all the outside contact that it can have" (
  seed: u32,
) {
  var ties = town(), rng = random.new(seed), planted = List<List<Text>>()
  for prefix in ["a", "b", "c"] {
    ring = names(prefix, [6, 25, 26, 50, rng.between(6, 50)][rng.below(5)])
    for member in ring[1..] {
      returned = rng.between(5, 8)
      give(edit ties, ring[0], member, 1)
      give(edit ties, member, ring[0], returned)
      for outsider in rng.sample(names("m", 60), returned - 1) {
        exchange(edit ties, member, outsider)
      }
    }

    for outsider in rng.sample(names("m", 60), min(ring.size - 2, 50 - ring.size)) {
      exchange(edit ties, ring[0], outsider)
    }

    planted.push(ring)
  }

  flagged = find(ties)
  expect flagged.all(ring => is_ring(ties, ring))
  for ring in planted { expect is_certain(ties, ring) and is_flagged(flagged, ring) }
}

fn add_club(edit ties: Ties, club: [Text]) {
  for voter in club {
    for author in club { give(edit ties, voter, author, 1) }
  }
}

test "a club is flagged once and whole when each hub knows only a part of it" {
  var ties = town()
  club = names("c", 20)
  for i, voter in club {
    for step in 1..20 {
      if step != 10 { give(edit ties, voter, club[(i + step) % 20], 1) }
    }
  }

  exchange(edit ties, "c00", "m00")
  expect find(ties) == [club]
}

test "a pair who vote heavily for each other are flagged as well as their club" {
  var ties = town()
  club = names("c", 11)
  add_club(edit ties, club)
  give(edit ties, "c01", "c02", 20)
  give(edit ties, "c02", "c01", 20)
  exchange(edit ties, "c00", "m00")
  expect find(ties) == [["c01", "c02"], club]
}

test "a club of over fifty is a community" {
  var ties = town()
  add_club(edit ties, names("c", 51))
  expect find(ties).is_empty()
}

test "rings that overlap are all flagged, in as few groups of up to fifty as will hold them" {
  var ties: Ties = Map()
  give(edit ties, "a", "b", 500)
  give(edit ties, "b", "a", 500)
  hubs = names("h", 100)
  for hub in hubs {
    for leader in ["a", "b"] {
      give(edit ties, hub, leader, 3)
      give(edit ties, leader, hub, 1)
    }
  }

  flagged = find(ties)
  expect flagged.map(ring => ring.size) == [2, 6, 50, 50]
  expect flagged.all(ring => is_ring(ties, ring))
  expect hubs.all(hub => is_flagged(flagged, ["a", "b", hub]))
}

// Whom ordinary members vote for: anyone, or mostly the same ten.
type Taste = even | popular

fn pick_author(edit rng: random.Rng, taste: Taste, members: Size) -> Text {
  "m{rng.below(if taste is :popular and rng.chance(0.6) { 10 } else { members })}"
}

// In a circle, each member votes for the next few, and no vote is returned.
type Habit = everyone | most | circle

fn plant(edit ties: Ties, edit rng: random.Rng, club: [Text], habit: Habit) {
  reach = rng.between(5, (club.size - 1) / 2)
  for i, voter in club {
    others = club[i + 1..] + club[..i]
    authors: List<Text> = match habit {
      :everyone => others
      :most => rng.sample(others, others.size * 3 / 4)
      :circle => others[..reach]
    }

    for author in authors { give(edit ties, voter, author, 1) }
  }
}

// The seeds are fixed, since the search doesn't promise to find every such club.
test "clubs that give one vote apiece are each flagged once and whole, among ordinary members" {
  var ties: Ties = Map(), rng = random.new(each(0..5)), clubs = List<List<Text>>()
  taste = each(Taste.all)
  for voter in 0..400 {
    for _ in 0..rng.between(3, 35) {
      give(edit ties, "m{voter}", pick_author(edit rng, taste, 400), 1)
    }
  }

  for number in 0..9 {
    club = names("club{number}-", rng.between(11, 30))
    plant(edit ties, edit rng, club, Habit.all[number % 3])
    for member in club {
      for _ in 0..rng.below(ties[member].size) {
        outsider = pick_author(edit rng, taste, 400)
        give(edit ties, member, outsider, 1)
        if rng.chance(0.3) { give(edit ties, outsider, member, 1) }
      }

      for _ in 0..rng.below(6) { give(edit ties, "m{rng.below(400)}", member, 1) }
    }

    clubs.push(club)
  }

  flagged = find(ties)
  expect flagged.all(ring => is_ring(ties, ring))
  for club in clubs {
    expect is_ring(ties, club)
    expect flagged.filter(ring => ring.any(member => club.has(member))) == [club]
  }
}

test "whatever is flagged among clubs that overlap is a ring, and no certain ring is left out" (
  seed: u32,
) {
  var ties: Ties = Map(), rng = random.new(seed), clubs = List<List<Text>>()
  members = names("m", 90)
  for _ in 0..rng.between(2, 6) {
    first = rng.below(80)
    club = members[first..].first_items(rng.between(6, 45))
    for _ in 0..rng.between(1, 3) { add_club(edit ties, club) }
    clubs.push(club)
  }

  flagged = find(ties)
  expect flagged.all(ring => is_ring(ties, ring))
  expect clubs.all(club => is_flagged(flagged, club) or not is_certain(ties, club))
}

// This runs out of time if the search goes over a popular member's ties for each of their fans.
test "a club is found among 20,000 members who all exchange votes with the same ten" {
  set_time_limit(120s)
  var ties: Ties = Map(), rng = random.new(1)
  for voter in 10..20_000 {
    for popular in 0..10 { exchange(edit ties, "m{voter}", "m{popular}") }
    for _ in 0..5 {
      give(edit ties, "m{voter}", pick_author(edit rng, :popular, 20_000), 1)
    }
  }

  club = names("c", 11)
  add_club(edit ties, club)
  for member in club { exchange(edit ties, member, "m0") }
  expect find(ties) == [club]
}

// A rung is a club and a link. The link mostly votes for the club below, and is its own club's only
// way back to the hub. So the rungs come away from the hub's community one at a time.
data Ladder { rungs: Size, club_size: Size, votes_apiece: Int }

fn add_ladder(edit ties: Ties, ladder: Ladder, hub: Text) {
  Ladder { rungs, club_size, votes_apiece } = ladder
  for rung in 0..rungs {
    (club, link) = (names("r{rung}-", club_size), "link{rung}")
    for i, voter in club {
      give(edit ties, voter, club[(i + 1) % club_size], 5 * votes_apiece)
    }

    give(edit ties, club[0], link, votes_apiece)
    give(edit ties, link, "r{rung - 1}-00", 5 * votes_apiece)
    give(edit ties, link, hub, votes_apiece)
    give(edit ties, hub, link, votes_apiece)
    give(edit ties, hub, "m{rung}", 2 * votes_apiece)
  }

  give(edit ties, "m0", hub, votes_apiece)
}

// Each member gives this many votes apiece to others at random.
fn crowd(members: Size, authors: Size, votes_apiece: Int) -> Ties {
  var ties: Ties = Map(), rng = random.new(1)
  for voter in 0..members {
    for _ in 0..authors {
      give(edit ties, "m{voter}", "m{rng.below(members)}", votes_apiece)
    }
  }

  ties
}

fn find_in_ten_seconds(ties: Ties) -> List<List<Text>> {
  tasks.isolated(limits: tasks.Limits { cpu: :total(10s) }, () => find(ties))
}

test "the rings are found in time when 2,000 pairs hang from a community in a chain" {
  set_time_limit(120s)
  var ties = crowd(14_000, 33, 1)
  add_ladder(edit ties, Ladder { rungs: 2_000, club_size: 2, votes_apiece: 1 }, "hub")
  expect Set.of(find_in_ten_seconds(ties)) == Set.of(List.filled_by(2_000, i => names("r{i}-", 2)))
}

// Three teams, who each give one vote to all of the next. No vote is heavy, returned or backed, so
// only splitting and trimming can find them.
fn add_teams(edit ties: Ties, name: Str, team_size: Size) -> List<Text> {
  members = names("{name}-", 3 * team_size)
  for i, voter in members {
    next_team = (i / team_size + 1) % 3
    for author in members[next_team * team_size..][..team_size] {
      give(edit ties, voter, author, 1)
    }
  }

  members
}

// The link is one ring's way back to the hub, and mostly votes for the ring below.
fn add_link(edit ties: Ties, ring: Str, below: Str, hub: Str) {
  give(edit ties, "{ring}-00", "{ring} link", 1)
  exchange(edit ties, "{ring} link", hub)
  for author in names("{below}-", 5) { give(edit ties, "{ring} link", author, 1) }
}

// Hangs rings from the members called "m0" and so on, and returns them.
fn add_chain(edit ties: Ties, hub: Str, length: Size) -> List<List<Text>> {
  var rings = List<List<Text>>()
  for i in 0..length {
    rings.push(add_teams(edit ties, "{hub}{i}", 5))
    add_link(edit ties, "{hub}{i}", "{hub}{i - 1}", hub)
    give(edit ties, hub, "m{i}", 2)
  }

  give(edit ties, "m0", hub, 1)
  rings
}

test "all of 350 rings that hang in a chain from 460,000 votes are found in time" {
  set_time_limit(120s)
  var ties = crowd(14_000, 33, 1)
  chain = add_chain(edit ties, "z", 350)
  expect Set.of(find_in_ten_seconds(ties)) == Set.of(chain)
}

// Splits and trims for as long as that changes anything, and returns the groups that are left.
fn settled_groups(ties: Ties) -> List<List<Text>> {
  var settled = List<List<Text>>(), pending: List<List<Text>> = [ties.keys()]
  while pending.pop() is some(group) {
    present = Set.of(group)
    links = group.flat_map(voter => {
      ties[voter].keys().filter(author => present.has(author)).map(author => (voter, author))
    })

    for part in graph.strongly_connected_components(group, links) {
      members = Set.of(part)
      kept = part.filter(member => {
        inside = ties[member].map((author, count) => if members.has(author) { count } else { 0 })
        inside.sum() >= 5 and inside.sum() * 2 > ties[member].values().sum()
      })

      if kept.size == part.size { settled.push(part.sorted()) } else { pending.push(kept) }
    }
  }

  settled
}

// A chain in which a link may hang from any of the last few rings, and a few votes go astray. It
// has several hubs, each in a club of its own, so large parts come away as well as small ones.
fn tangle(edit rng: random.Rng) -> Ties {
  var ties: Ties = Map()
  hubs = names("hub", rng.between(1, 3))
  length = rng.between(1, 70)
  straying = rng.float() / 5
  for i in 0..length {
    _ = add_teams(edit ties, "r{i}", if rng.chance(0.03) { 17 } else { 5 })
    below = i - if rng.chance(straying) { rng.between(1, 4) } else { 1 }
    add_link(edit ties, "r{i}", "r{below}", hubs[i * hubs.size / length])
    if rng.chance(straying) { give(edit ties, "r{i} link", "r{rng.below(length)}-07", 1) }
  }

  for hub in hubs {
    for member in add_teams(edit ties, hub, 25) { give(edit ties, hub, member, 1) }
    give(edit ties, "{hub}-00", hub, 1)
    give(edit ties, hub, "r{rng.below(length)} link", 1)
  }

  ties
}

test "a ring that splitting and trimming would set apart is flagged, however many rounds it takes" (
  seed: u32,
) {
  var rng = random.new(seed)
  ties = tangle(edit rng)
  flagged = find(ties)
  for group in settled_groups(ties) { expect flagged.has(group) == (group.size <= 50) }
}

// Each of `hubs` makes a ring with the same core, and a large core leaves no room to join them.
fn add_satellites(edit ties: Ties, core: [Text], hubs: [Text]) {
  for i, member in core {
    give(edit ties, member, core[(i + 1) % core.size], hubs.size + 5)
    for hub in hubs { exchange(edit ties, member, hub) }
  }
}

// Adds two crowds, whose only ways from the first to the second are the links of a chain. If the
// search keeps choosing the link that comes away next, each round looks at a whole crowd again.
fn add_bridged_crowds(edit ties: Ties, members: Size, length: Size, is_reversed: Bool) {
  for side in ["near", "far"] {
    for voter, given in crowd(members, 30, 1) {
      for author, count in given { give(edit ties, "{side} {voter}", "{side} {author}", count) }
    }
  }

  for n in 0..length {
    i = if is_reversed { length - 1 - n } else { n }
    (pair, link) = (names("r{i}-", 2), "link{i}")
    give(edit ties, pair[0], pair[1], 5)
    give(edit ties, pair[1], pair[0], 5)
    give(edit ties, pair[0], link, 1)
    give(edit ties, link, "r{i - 1}-00", 5)
    give(edit ties, link, "far m0", 1)
    give(edit ties, "hub", link, 1)
    give(edit ties, "hub", "near m{i}", 2)
  }

  give(edit ties, "near m0", "hub", 1)
  give(edit ties, "far m1", "near m1", 1)
}

test "the rings are found in time when a chain of 2,500 is all that joins two crowds" {
  set_time_limit(120s)
  var ties: Ties = Map()
  add_bridged_crowds(edit ties, 6_200, 2_500, is_reversed: each(false, true))
  expect Set.of(find_in_ten_seconds(ties)) == Set.of(List.filled_by(2_500, i => names("r{i}-", 2)))
}

test "with no work to spare, the search stops after twenty rounds, and always at the same place" {
  var ties = crowd(100, 20, 1)
  chain = add_chain(edit ties, "z", 25)
  flagged = find(ties, spare_work: 0)

  // No link leads to the last ring, so it comes away at once.
  expect Set.of(flagged) == Set.of(chain[..19] + chain[24..])
  expect find(ties, spare_work: 0) == flagged
}

test "a costly chain leaves enough work for a cheap one, whichever comes first" {
  (members, is_reversed, is_first) = (each(500..504), each(false, true), each(false, true))
  var ties: Ties = Map()
  if is_first { add_bridged_crowds(edit ties, members, 400, is_reversed) }
  for voter, given in crowd(100, 20, 1) { ties[voter] = given }
  chain = add_chain(edit ties, "z", 25)
  if not is_first { add_bridged_crowds(edit ties, members, 400, is_reversed) }
  flagged = find(ties, spare_work: 4_000_000)
  expect chain.all(ring => flagged.has(ring))
}

// Every tie here is well backed, so the chain holds through many of the searches by backing.
test "the rings are found in time when 1,400 clubs hang from a close community in a chain" {
  set_time_limit(120s)
  var ties: Ties = Map()
  members = names("m", 10_000)
  for i, member in members {
    for step in 1..=20 {
      exchange(edit ties, member, members[(i + step) % members.size])
    }
  }

  for rung in 0..1_400 {
    (club, link) = (names("r{rung}-", 6), "link{rung}")
    neighbors = members[rung * 7..].first_items(20)
    add_club(edit ties, club)
    for voter in club + neighbors { give(edit ties, voter, link, 1) }
    for author in names("r{rung - 1}-", 6) + neighbors[..5] { give(edit ties, link, author, 1) }
  }

  expect Set.of(find_in_ten_seconds(ties)) == Set.of(List.filled_by(1_400, i => names("r{i}-", 6)))
}

// Members choose whom they vote for, so the time mustn't depend on the shape of their votes.
test "the rings among 20,000 members and 500,000 votes are found in time, in hostile shapes" (
  seed: u32,
) {
  set_time_limit(120s)
  var rng = random.new(seed)
  votes_apiece = rng.between(1, 3)
  members = [400, 3_000, 12_000][rng.below(3)]
  var ties = crowd(members, 250_000 / members / votes_apiece, votes_apiece)

  club_size = [2, 3, 20, 51][rng.below(4)]
  add_ladder(edit ties, Ladder { rungs: 5_000 / (club_size + 1), club_size, votes_apiece }, "hub")

  core = names("core", rng.between(5, 49))
  hubs = names("satellite", 900)
  add_satellites(edit ties, core, hubs)
  expect ties.size <= 20_000 and ties.values().sum(given => given.values().sum()) <= 500_000

  flagged = find_in_ten_seconds(ties)
  expect is_flagged(flagged, core + [hubs[rng.below(900)]])
}
