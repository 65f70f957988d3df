import sim
import tasks

const stamp = Stamp { day: 0, sequence: 1 }

test "a way up can pass through every topic" {
  var topics: Topics = store.Table()
  add(edit topics, "0", Topic { name: "0", parent: none })
  for i in 1..100 {
    add(edit topics, "{i}", Topic { name: "{i}", parent: "{i - 1}" })
  }

  expect path(topics, "99", stamp) == List.filled_by(100, i => "{99 - i}")

  for i in reverse 1..100 {
    merge(edit topics, "{i}", "{i - 1}", Stamp { day: 0, sequence: 100 - i })
  }

  end = Stamp { day: 0, sequence: 99 }
  expect resolve(topics, "99", end) == "0" and path(topics, "99", end) == ["0"]
  expect resolve(topics, "99", stamp) == "98" and path(topics, "99", stamp).size == 99
}

test "if saved data did have a cycle, a walk would panic and not run forever" {
  var topics: Topics = store.Table()
  topics.put("甲", Topic { name: "甲", parent: "甲" })
  topics.put("乙", Topic { name: "乙", parent: none, merge: Merge { into: "乙", stamp } })
  sim.allow_panics(2)
  id = each("甲", "乙")
  expect tasks.isolated(() => path(topics, id, stamp)) fails tasks.StopReport { .. }
  expect tasks.isolated(() => resolve(topics, "乙", stamp)) fails tasks.StopReport { .. }
}
