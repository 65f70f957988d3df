// The routes for questions and answers.
import error
import json { Json }
import server/http { Created, Reply, Request, Response, SignedIn }
import server/verbs { Verbs }
import ./paging { Listing, Wanted }
import /src/access { MemberId }
import /src/questions { Answer, AnswerId, Body, Question, QuestionId, Tags, Title }
import /src/state { database, State }
import /src/topics { TopicId }
import /src/votes

pub fn add_routes(edit router: http.Router<Text>) {
  router.read("GET /questions", list)
  router.read("GET /questions/:id", show)
  router.write("POST /questions", ask)
  router.read("GET /questions/:id/answers", list_answers)
  router.write("POST /questions/:id/answers", add_answer)
}

pub data QuestionView is Json {
  id: QuestionId,
  author: MemberId,
  title: Text,
  body: Text,
  tags: List<TopicId>,
  asked_at: Moment,
  is_closed: Bool,
}

pub fn view(state: State, id: QuestionId, question: Question) -> QuestionView {
  Question { author, title, body, asked_at, is_closed, .. } = question
  tags = topics.resolve_all(state.topics, question.tags, state.latest)
  QuestionView { id, author, title, body, tags, asked_at, is_closed }
}

fn list(_: SignedIn<Text>, request: Request, wanted: Wanted) -> Listing<QuestionView> {
  database.read(request, state => {
    newest_first = state.questions.all().reversed()
    paging.listing(newest_first.page(wanted.from, wanted.limit, (id, row) => view(state, id, row)))
  })
}

fn show(_: SignedIn<Text>, request: Request, id: Str) -> QuestionView {
  database.read(request, state => view(state, id, error.found(state.questions.get(id))))
}

data NewQuestion is Json { title: Title, body: Body, tags: Tags }

fn ask(caller: SignedIn<Text>, request: Request, new: NewQuestion) -> Response {
  database.write(request, caller, (state, tx) => {
    id = tx.new_id()
    NewQuestion { title, body, tags } = new
    question = Question { author: tx.user_id, title, body, tags, asked_at: tx.now }
    questions.ask(edit state, id, question)
    Created(view(state, id, question)).respond()
  })
}

data AnswerView is Json {
  id: AnswerId,
  author: MemberId,
  body: Text,
  answered_at: Moment,
  up_votes: Int,
  down_votes: Int,
}

fn answer_view(state: State, id: AnswerId, answer: Answer) -> AnswerView {
  Answer { author, body, answered_at, .. } = answer
  (up_votes, down_votes) = (votes.tally(state, id, :up), votes.tally(state, id, :down))
  AnswerView { id, author, body, answered_at, up_votes, down_votes }
}

fn list_answers(
  _: SignedIn<Text>,
  request: Request,
  id: Str,
  wanted: Wanted,
) -> Listing<AnswerView> {
  database.read(request, state => {
    if not state.questions.has(id) { fail error.not_found() }
    rows = state.answers.all_with_key(it => it.question, id)
    paging.listing(rows.page(wanted.from, wanted.limit, (key, row) => answer_view(state, key, row)))
  })
}

data NewAnswer is Json { body: Body }

fn add_answer(caller: SignedIn<Text>, request: Request, id: Str, new: NewAnswer) -> Response {
  database.write(request, caller, (state, tx) => {
    answer_id = tx.new_id()
    answer = Answer { question: id, author: tx.user_id, body: new.body, answered_at: tx.now }
    questions.add_answer(edit state, answer_id, answer)
    Created(answer_view(state, answer_id, answer)).respond()
  })
}
