// The topic tree.
import error
import unicode
import server/store

pub type TopicId = Text
pub type Name = Text where it.char_count() <= 50 and not unicode.trim(it).is_empty()

pub data Topic { name: Name, parent: TopicId? }
pub data TopicIndexes { name: store.Index<Text> }

pub TopicIndexes is store.Indexes<TopicId, Topic> {
  fn add_keys(edit self, _id: TopicId, topic: Topic) { @name.add_unique(name_key(topic.name)) }
}

pub type Topics = store.Table<TopicId, Topic, store.InMemory, TopicIndexes>

// Chinese keyboards often type full-width letters, so "Ｊａｖａ" has to be the same name as "java".
fn name_key(name: Str) -> Text { unicode.name_key(unicode.nfkc(name)) }

pub fn add(edit topics: Topics, id: TopicId, topic: Topic) {
  if topic.parent is some(parent) and not topics.has(parent) {
    fail error.bad_request("there is no such topic", code: "unknown_topic")
  }

  if topics.has_conflict(id, topic) {
    fail error.conflict("a topic already has that name", code: "name_taken")
  }

  topics.insert(id, topic)
}
