// The topic tree. A merge rewrites no other row, so the tree can still be seen as it was before.
// Functions that take a stamp see it with the merges that had been made by then.
part proofs/tree

import error
import unicode
import server/store
import ./history { Stamp }

const max_name_chars = 50

pub type TopicId = Text
pub type Name = Text where it.char_count() <= max_name_chars and not unicode.trim(it).is_empty()

pub data Merge { into: TopicId, stamp: Stamp }

// A merged topic keeps its id and its name, which then stand for the topic that it went into.
pub data Topic { name: Name, parent: TopicId?, merge: Merge? = none }

pub data TopicIndexes { name: store.Index<Text> }

pub TopicIndexes is store.Indexes<TopicId, Topic> {
  fn add_keys(edit self, _id: TopicId, topic: Topic) { @name.add_unique(name_key(topic.name)) }
}

pub type Topics = store.Table<TopicId, Topic, store.InMemory, TopicIndexes>

// Chinese keyboards often type full-width letters, so "Ｊａｖａ" has to be the same name as "java".
fn name_key(name: Str) -> Text { unicode.name_key(unicode.nfkc(name)) }

pub fn find_by_name(topics: Topics, name: Str) -> TopicId? {
  if unicode.trim(name).char_count() > max_name_chars { return none }
  (id, _) = try topics.find(it => it.name, name_key(name))
  id
}

// Where the way up leads from a topic: to the one that it was merged into, or else to its parent.
spec fn link(topics: Topics, id: TopicId, at: Stamp) -> TopicId? {
  topic = try topics.row(id)
  if topic.merge is some(merge) and merge.stamp <= at { merge.into } else { topic.parent }
}

spec fn is_merged(topics: Topics, id: TopicId, at: Stamp) -> Bool {
  topics.row(id)?.merge is some(merge) and merge.stamp <= at
}

// The first `steps` topics on the way up, counting those that have been merged.
spec fn trail(topics: Topics, id: TopicId, at: Stamp, steps: Int) -> [TopicId] {
  decreases steps

  if steps <= 0 { return [] }
  next = link(topics, id, at) else return [id]
  [id] + trail(topics, next, at, steps - 1)
}

// A topic and its broader ones, as if those that have been merged had always been one.
pub spec fn lineage(topics: Topics, id: TopicId, at: Stamp) -> [TopicId] {
  trail(topics, id, at, topics.size()).filter(each => not is_merged(topics, each, at))
}

spec fn reaches_root(topics: Topics, id: TopicId, at: Stamp, steps: Int) -> Bool {
  decreases steps

  steps > 0
    and topics.row(id) is not none
    and (link(topics, id, at) is not some(next) or reaches_root(topics, next, at, steps - 1))
}

// Every topic leads to a root, now and as the tree was at any time. So there's no cycle.
spec fn all_reach_roots(topics: Topics) -> Bool {
  every id: TopicId {
    every at: Stamp {
      topics.row(id) is none or reaches_root(topics, id, at, topics.size())
    }
  }
}

pub spec fn is_tree(topics: Topics, latest: Stamp) -> Bool {
  all_reach_roots(topics) and every id: TopicId {
    topics.row(id)?.merge is not some(merge) or merge.stamp <= latest
  }
}

// Returns the topic that an id stands for.
pub fn resolve(topics: Topics, id: TopicId, at: Stamp) -> TopicId {
  claim terminates
  claim lineage(topics, id, at).first() == result

  var current = id
  for done in 0..topics.size() {
    invariant lineage(topics, id, at) == trail(topics, current, at, topics.size() - done)
      .filter(each => not is_merged(topics, each, at))

    merge = stored(topics, current).merge else return current
    if merge.stamp > at { return current }
    current = merge.into
  }

  panic("the topics have no cycle")
}

// Returns the topics that some tags stand for, each just once.
pub fn resolve_all(topics: Topics, tags: [TopicId], at: Stamp) -> List<TopicId> {
  Set.of(tags.map(tag => resolve(topics, tag, at))).keys()
}

// Returns the topic and then each broader one, up to its root.
pub fn path(topics: Topics, id: TopicId, at: Stamp) -> List<TopicId> {
  claim terminates
  claim result == lineage(topics, id, at)

  var found = List<TopicId>(), current = id
  for done in 0..topics.size() {
    invariant lineage(topics, id, at)
      == found + trail(topics, current, at, topics.size() - done)
        .filter(each => not is_merged(topics, each, at))

    topic = stored(topics, current)
    if topic.merge is some(merge) and merge.stamp <= at {
      current = merge.into
    } else {
      found.push(current)
      current = topic.parent else return found
    }
  }

  panic("the topics have no cycle")
}

pub fn paths(topics: Topics, tags: [TopicId], at: Stamp) -> List<List<TopicId>> {
  claim result.size == tags.size and every i, tag in tags { result[i] == lineage(topics, tag, at) }

  tags.map(tag => path(topics, tag, at))
}

// This is for an id that came from a stored row, and not from a client.
pub fn stored(topics: Topics, id: TopicId) -> Topic {
  topics.get(id) else panic("a topic is never removed")
}

// Refuses an id that a client sent in a request's body, unless it's a topic's.
pub fn require_known(topics: Topics, id: TopicId) {
  if not topics.has(id) {
    fail error.bad_request("there is no such topic", code: "unknown_topic")
  }
}

pub fn require_all_known(topics: Topics, ids: [TopicId]) {
  for id in ids { require_known(topics, id) }
}

pub fn add(edit topics: Topics, id: TopicId, topic: Topic) {
  claim every latest: Stamp {
    if is_tree(old topics, latest) and topic.merge is none { is_tree(topics, latest) }
  }

  if topic.parent is some(parent) { require_known(topics, parent) }
  if topics.has_conflict(id, topic) {
    fail error.conflict("a topic already has that name", code: "name_taken")
  }

  topics.insert(id, topic)
  proof adding_keeps_roots(old topics, topics, id)
}

// The source's narrower topics move under the target, which stays where it is.
pub fn merge(edit topics: Topics, source: TopicId, target: TopicId, stamp: Stamp) {
  claim every latest: Stamp {
    if is_tree(old topics, latest) and latest <= stamp { is_tree(topics, stamp) }
  }

  require_all_known(topics, [source, target])
  if stored(topics, source).merge is not none {
    fail error.conflict("that topic has already been merged", code: "already_merged")
  }

  // The target would become its own ancestor.
  into = resolve(topics, target, stamp)
  if path(topics, into, stamp).has(source) {
    fail error.conflict("a topic can't be merged into itself or a narrower one", code: "cycle")
  }

  spec new_link = into
  topics.put(source, Topic { ..stored(topics, source), merge: Merge { into, stamp } })
  proof merging_keeps_roots(old topics, topics, source, new_link, stamp)
}
