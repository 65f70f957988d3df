// Tests of the whole server, which find each route by themselves.
import server/access_test { Customer }
import server/request_search
import server/scenarios
import ./scene { decide, log_in, retitle, sign_up, with_server }

with scenarios

// The community shares everything, so a customer here is just a member and what they've done.
fn set_up_customer(name: Str) -> Customer {
  (admin, member, helper) = (log_in("admin"), sign_up(name), sign_up("{name}-helper"))
  admin.appoint(helper)
  topic = admin.add_topic("{name} narrow", admin.add_topic("{name} broad"))
  _ = member.client.get("/topics/named/{name}%20broad")
  question = member.ask([topic])
  _ = admin.strike(member.praise(helper, [topic], 2))
  _ = helper.up_vote(member.answer(question))
  _ = member.client.get("/members/{member.id}/topics/{topic}")
  (_, votes) = (admin.praise(member, [topic], 5), admin.praise(helper, [topic], 5))
  for version in 1..=2 {
    _ = decide([member, helper], question, retitle("{name} title {version}"))
  }

  _ = member.propose(question, retitle("{name} other title"))
  listed = admin.unsupported_after(admin.strike(votes))
  _ = admin.undo(listed[..1])
  _ = admin.if_undone(listed[1])
  _ = admin.merge(admin.add_topic("{name} spare"), topic)
  _ = admin.try_ring_strike([member.id, helper.id])
  admin.withdraw(admin.clear([member.id, helper.id]))
  _ = admin.clear([member.id, helper.id])
  Customer {
    people: [member.client],
    staff: [admin.client],
    staff_only: [
      "/moderators/*", "POST /topics", "/strikes/*", "/merges", "/rings", "/corrections/*",
      "/unsupported-decisions", "/members/:id/votes-cast", "/members/:id/votes-received",
      "/rulings", "/proposals/:id/if-undone", "/clearances/*",
    ],
  }
}

test "members can't use the moderators' routes, and guests can't use the members'" {
  set_time_limit(5m)
  access_test.run(with_server, set_up_customer, [:shared("/*")])
}

test "no sequence of requests breaks a rule, panics or gets a 500" (seed: request_search.Seed) {
  request_search.run(with_server, seed, set_up_customer)
}

test "no read takes an id that doesn't exist for one with nothing to show" {
  with_server(() => {
    admin = log_in("admin")
    topic = admin.add_topic("数学")
    for path in [
      "/topics/nothing",
      "/topics/named/nothing",
      "/questions/nothing",
      "/questions/nothing/answers",
      "/questions/nothing/proposals",
      "/proposals/nothing",
      "/members/nothing",
      "/members/nothing/topics/{topic}",
      "/members/{admin.id}/topics/nothing",
      "/members/nothing/votes-cast",
      "/members/nothing/votes-received",
      "/corrections/nothing",
      "/corrections/nothing/unsupported-decisions",
    ] {
      expect (path, admin.client.get(path).status()) == (path, 404)
    }
  })
}
