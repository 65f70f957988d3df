// Why adding and merging topics never makes a cycle.
part of topics

proof fn more_steps_change_nothing(topics: Topics, id: TopicId, at: Stamp, steps: Int, more: Int) {
  require reaches_root(topics, id, at, steps), steps <= more
  decreases steps

  claim reaches_root(topics, id, at, more)
  claim trail(topics, id, at, more) == trail(topics, id, at, steps)

  if link(topics, id, at) is some(next) {
    more_steps_change_nothing(topics, next, at, steps - 1, more - 1)
  }
}

// Each topic on the way to a root is nearer to it than the last, so none comes twice.
proof fn no_topic_repeats(topics: Topics, id: TopicId, at: Stamp, steps: Int) {
  require reaches_root(topics, id, at, steps)
  decreases steps

  spec way = trail(topics, id, at, steps)
  claim reaches_root(topics, id, at, way.size)
  claim not reaches_root(topics, id, at, way.size - 1)
  claim every each in way { reaches_root(topics, each, at, way.size) }
  claim way.all_distinct(each => each)

  if link(topics, id, at) is some(next) {
    no_topic_repeats(topics, next, at, steps - 1)
    prove every each in trail(topics, next, at, steps - 1) {
      reaches_root(topics, each, at, way.size)
    } by {
      more_steps_change_nothing(topics, each, at, way.size - 1, way.size)
    }
  }
}

proof fn a_step_for_each_topic_is_enough(topics: Topics, id: TopicId, at: Stamp, steps: Int) {
  require reaches_root(topics, id, at, steps)

  claim reaches_root(topics, id, at, topics.size())

  no_topic_repeats(topics, id, at, steps)
  way = trail(topics, id, at, steps)
  pigeonhole(way, each => each, topics.contents().keys())
  more_steps_change_nothing(topics, id, at, way.size, topics.size())
}

// A way up is the same in another tree, or at another time, if none of its links has changed.
proof fn unchanged_way(
  before: Topics,
  then: Stamp,
  after: Topics,
  at: Stamp,
  id: TopicId,
  steps: Int,
) {
  require reaches_root(before, id, then, steps)
  require every each in trail(before, id, then, steps) {
    before.row(each) is none
      or after.row(each) is not none and link(after, each, at) == link(before, each, then)
  }

  decreases steps

  claim reaches_root(after, id, at, steps)

  if link(before, id, then) is some(next) {
    unchanged_way(before, then, after, at, next, steps - 1)
  }
}

proof fn adding_keeps_roots(before: Topics, after: Topics, added: TopicId) {
  require before.row(added) is none, after.differs_only_at(before, added)
  require after.row(added) is some(topic)
    and (topic.parent is not some(parent) or before.row(parent) is not none)

  claim if all_reach_roots(before) and after.row(added)?.merge is none { all_reach_roots(after) }

  if all_reach_roots(before) and after.row(added)?.merge is none {
    prove every id: TopicId {
      every at: Stamp {
        if before.row(id) is not none {
          reaches_root(after, id, at, before.size()) and reaches_root(after, id, at, after.size())
        }
      }
    } by {
      unchanged_way(before, at, after, at, id, before.size())
      more_steps_change_nothing(after, id, at, before.size(), after.size())
    }
  }
}

// A way up either misses the source, or goes on from there as the target's does.
proof fn diverted_way(
  before: Topics,
  after: Topics,
  source: TopicId,
  at: Stamp,
  id: TopicId,
  steps: Int,
  onward: Int,
) {
  require after.differs_only_at(before, source)
  require reaches_root(before, id, at, steps), reaches_root(after, source, at, onward)
  decreases steps

  claim reaches_root(after, id, at, steps + onward)

  if id == source {
    more_steps_change_nothing(after, id, at, onward, steps + onward)
  } else if link(before, id, at) is some(next) {
    diverted_way(before, after, source, at, next, steps - 1, onward)
  }
}

proof fn merging_keeps_roots(
  before: Topics,
  after: Topics,
  source: TopicId,
  into: TopicId,
  stamp: Stamp,
) {
  require after.differs_only_at(before, source), before.row(into) is not none
  require before.row(source) is some(topic)
    and topic.merge is none
    and after.row(source) == Topic { ..topic, merge: Merge { into, stamp } }
  require not lineage(before, into, stamp).has(source)

  claim if is_tree(before, stamp) { all_reach_roots(after) }

  if is_tree(before, stamp) {
    size = before.size()
    prove every id: TopicId {
      every at: Stamp {
        if before.row(id) is not none { reaches_root(after, id, at, after.size()) }
      }
    } by {
      if at < stamp {
        unchanged_way(before, at, after, at, id, size)
      } else {
        unchanged_way(before, stamp, after, at, into, size)
        diverted_way(before, after, source, at, id, size, size + 1)
        a_step_for_each_topic_is_enough(after, id, at, size + size + 1)
      }
    }
  }
}

pub spec fn has_no_merge_between(topics: Topics, one: Stamp, other: Stamp) -> Bool {
  every id: TopicId { is_merged(topics, id, one) == is_merged(topics, id, other) }
}

pub proof fn only_merges_change_lineages(topics: Topics, id: TopicId, one: Stamp, other: Stamp) {
  require has_no_merge_between(topics, one, other)

  claim lineage(topics, id, one) == lineage(topics, id, other)

  same_trail(topics, id, one, other, topics.size())
}

proof fn same_trail(topics: Topics, id: TopicId, one: Stamp, other: Stamp, steps: Int) {
  require has_no_merge_between(topics, one, other)
  decreases steps

  claim trail(topics, id, one, steps) == trail(topics, id, other, steps)

  if steps > 0 and link(topics, id, one) is some(next) {
    same_trail(topics, next, one, other, steps - 1)
  }
}
