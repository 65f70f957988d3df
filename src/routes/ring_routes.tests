import json
import server/scenarios
import /src/scene { close, created, log_in, refusal, sign_up, with_server }

with scenarios

test "a ring is flagged, and striking its votes lists the question that it closed" {
  with_server(() => {
    admin = log_in("admin")
    math = admin.add_topic("数学")
    ring = [sign_up("an"), sign_up("bo"), sign_up("chen")].sorted_by(it => it.id[..])
    for i, voter in ring { _ = voter.praise(ring[(i + 1) % 3], [math], 10) }
    _ = admin.praise(ring[0], [math], 1)
    _ = ring[0].praise(admin, [math], 1)
    expect ring[1].try_vote(ring[0].answer(admin.ask([math])), "down").status() == 201

    closing = ring[0].propose(admin.ask([math]), close)
    expect ring[1].support(closing) == "pending" and ring[2].support(closing) == "decided"

    flagged = admin.client.get("/rings")
    expect flagged.int_at("rings.size") == 1 and flagged.int_at("rings.0.members.size") == 3
    expect flagged.json_at("rings.0.members.0")
      == json.object()
        .put("id", ring[0].id)
        .put("up_votes_inside", 10)
        .put("up_votes_cast", 11)
        .finish()

    expect refusal(admin.try_ring_strike([ring[0].id, "nobody"])) == (400, "unknown_member")
    strike = created(admin.try_ring_strike(ring.map(it => it.id)))
    expect admin.unsupported_after(strike) == [closing]
    expect admin.client.get("/rings").int_at("rings.size") == 0

    // Down votes, and votes to and from outsiders, still count.
    expect ring.map(it => it.score(math)) == ["8.00", "0.00", "0.00"]
      and admin.score(math) == "10.00"
  })
}
