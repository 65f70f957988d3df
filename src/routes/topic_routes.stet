// The routes for the topic tree.
import json { Json }
import server/http { Created, Reply, Request, Response, Staff }
import server/verbs { Verbs }
import /src/state { database }
import /src/topics { Topic, TopicId }

pub fn add_routes(edit router: http.Router<Text>) { router.write("POST /topics", create) }

data NewTopic is Json { name: topics.Name, parent: TopicId? }
data TopicView is Json { id: TopicId, name: Text, parent: TopicId? }

fn create(caller: Staff<Text>, request: Request, new: NewTopic) -> Response {
  database.write(request, caller, (state, tx) => {
    id = tx.new_id()
    topics.add(edit state.topics, id, Topic { name: new.name, parent: new.parent })
    Created(TopicView { id, name: new.name, parent: new.parent }).respond()
  })
}
