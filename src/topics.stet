// The topic tree. A merge rewrites no other row, so the tree can still be seen as it was before.
// Functions that take a stamp see it with the merges that had been made by then.
import error
import unicode
import server/store
import ./history { Stamp }

const max_name_chars = 50

pub type TopicId = Text
pub type Name = Text where it.char_count() <= max_name_chars and not unicode.trim(it).is_empty()

pub data Merge { into: TopicId, stamp: Stamp }

// A merged topic keeps its id and its name, which then stand for the topic that it went into.
pub data Topic { name: Name, parent: TopicId?, merge: Merge? = none }

pub data TopicIndexes { name: store.Index<Text> }

pub TopicIndexes is store.Indexes<TopicId, Topic> {
  fn add_keys(edit self, _id: TopicId, topic: Topic) { @name.add_unique(name_key(topic.name)) }
}

pub type Topics = store.Table<TopicId, Topic, store.InMemory, TopicIndexes>

// Chinese keyboards often type full-width letters, so "Ｊａｖａ" has to be the same name as "java".
fn name_key(name: Str) -> Text { unicode.name_key(unicode.nfkc(name)) }

pub fn find_by_name(topics: Topics, name: Str) -> TopicId? {
  if name.char_count() > max_name_chars { return none }
  (id, _) = try topics.find(it => it.name, name_key(name))
  id
}

// Returns the topic that an id stands for.
pub fn resolve(topics: Topics, id: TopicId, at: Stamp) -> TopicId {
  var current = id
  while stored(topics, current).merge is some(merge) and merge.stamp <= at { current = merge.into }
  current
}

// Returns the topic and then each broader one, up to its root.
pub fn path(topics: Topics, id: TopicId, at: Stamp) -> List<TopicId> {
  var found = List<TopicId>(), next: TopicId? = id
  while next.take() is some(link) {
    current = resolve(topics, link, at)
    next = stored(topics, current).parent
    found.push(current)
  }

  found
}

pub fn paths(topics: Topics, tags: [TopicId], at: Stamp) -> List<List<TopicId>> {
  tags.map(tag => path(topics, tag, at))
}

// This is for an id that came from a stored row, and not from a client.
pub fn stored(topics: Topics, id: TopicId) -> Topic {
  topics.get(id) else panic("a topic is never removed")
}

// Refuses an id that a client sent in a request's body, unless it's a topic's.
pub fn require_known(topics: Topics, id: TopicId) {
  if not topics.has(id) {
    fail error.bad_request("there is no such topic", code: "unknown_topic")
  }
}

pub fn require_all_known(topics: Topics, ids: [TopicId]) {
  for id in ids { require_known(topics, id) }
}

pub fn add(edit topics: Topics, id: TopicId, topic: Topic) {
  if topic.parent is some(parent) { require_known(topics, parent) }
  if topics.has_conflict(id, topic) {
    fail error.conflict("a topic already has that name", code: "name_taken")
  }

  topics.insert(id, topic)
}

// The source's narrower topics move under the target, which stays where it is.
pub fn merge(edit topics: Topics, source: TopicId, target: TopicId, stamp: Stamp) {
  require_all_known(topics, [source, target])
  if stored(topics, source).merge is not none {
    fail error.conflict("that topic has already been merged", code: "already_merged")
  }

  // The target would become its own ancestor.
  if path(topics, target, stamp).has(source) {
    fail error.conflict("a topic can't be merged into itself or a narrower one", code: "cycle")
  }

  merged = Merge { into: resolve(topics, target, stamp), stamp }
  topics.put(source, Topic { ..stored(topics, source), merge: merged })
}
