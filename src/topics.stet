// The topic tree.
import error
import unicode
import server/store

const max_name_chars = 50

pub type TopicId = Text
pub type Name = Text where it.char_count() <= max_name_chars and not unicode.trim(it).is_empty()

pub data Topic { name: Name, parent: TopicId? }
pub data TopicIndexes { name: store.Index<Text> }

pub TopicIndexes is store.Indexes<TopicId, Topic> {
  fn add_keys(edit self, _id: TopicId, topic: Topic) { @name.add_unique(name_key(topic.name)) }
}

pub type Topics = store.Table<TopicId, Topic, store.InMemory, TopicIndexes>

// Chinese keyboards often type full-width letters, so "Ｊａｖａ" has to be the same name as "java".
fn name_key(name: Str) -> Text { unicode.name_key(unicode.nfkc(name)) }

pub fn find_by_name(topics: Topics, name: Str) -> TopicId? {
  if name.char_count() > max_name_chars { return none }
  (id, _) = try topics.find(it => it.name, name_key(name))
  id
}

// Returns the topic and then each broader one, up to its root.
pub fn path(topics: Topics, id: TopicId) -> List<TopicId> {
  var found = List<TopicId>(), next: TopicId? = id
  while next.take() is some(current) {
    next = stored(topics, current).parent
    found.push(current)
  }

  found
}

pub fn paths(topics: Topics, tags: [TopicId]) -> List<List<TopicId>> {
  tags.map(tag => path(topics, tag))
}

// This is for an id that came from a stored row, and not from a client.
pub fn stored(topics: Topics, id: TopicId) -> Topic {
  topics.get(id) else panic("a topic is never removed")
}

// Refuses an id that a client sent in a request's body, unless it's a topic's.
pub fn require_known(topics: Topics, id: TopicId) {
  if not topics.has(id) {
    fail error.bad_request("there is no such topic", code: "unknown_topic")
  }
}

pub fn require_all_known(topics: Topics, ids: [TopicId]) {
  for id in ids { require_known(topics, id) }
}

pub fn add(edit topics: Topics, id: TopicId, topic: Topic) {
  if topic.parent is some(parent) { require_known(topics, parent) }
  if topics.has_conflict(id, topic) {
    fail error.conflict("a topic already has that name", code: "name_taken")
  }

  topics.insert(id, topic)
}
