// Questions and their answers.
import error
import unicode
import server/store
import ./access { MemberId }
import ./state { State }
import ./topics { TopicId }

pub type QuestionId = Text
pub type AnswerId = Text
pub type Title = Text where it.char_count() <= 150 and not unicode.trim(it).is_empty()
pub type Body = Text where it.char_count() <= 20_000 and not unicode.trim(it).is_empty()
pub type Tags = List<TopicId> where 1 <= it.size <= 5

pub data Question {
  author: MemberId,
  title: Title,
  body: Body,
  tags: Tags,
  asked_at: Moment,
  is_closed: Bool = false,
  revision: Int = 0,  // how many decisions and undos have changed it
  size_before_edits: Size? = none,
}

// The bytes that count toward the author's quota. An edit's text counts toward its proposer's.
pub fn Question.posted_size(self) -> Size { @size_before_edits else (@title.size + @body.size) }

pub data QuestionIndexes { author: store.Index<MemberId> }

pub QuestionIndexes is store.Indexes<QuestionId, Question> {
  fn add_keys(edit self, _id: QuestionId, question: Question) {
    @author.add_amount(question.author, question.posted_size())
  }
}

pub data Answer { question: QuestionId, author: MemberId, body: Body, answered_at: Moment }
pub data AnswerIndexes { question: store.Index<QuestionId>, author: store.Index<MemberId> }

pub AnswerIndexes is store.Indexes<AnswerId, Answer> {
  fn add_keys(edit self, _id: AnswerId, answer: Answer) {
    @question.add(answer.question)
    @author.add_amount(answer.author, answer.body.size)
  }
}

// This is for an id that came from a stored row, and not from a client.
pub fn stored(state: State, id: QuestionId) -> Question {
  state.questions.get(id) else panic("a question is never removed")
}

pub fn require_open(question: Question) {
  if question.is_closed {
    fail error.conflict("the question is closed", code: "question_closed")
  }
}

pub fn ask(edit state: State, id: QuestionId, question: Question) {
  topics.require_all_known(state.topics, question.tags)
  state.questions.insert(id, question)
}

pub fn add_answer(edit state: State, id: AnswerId, answer: Answer) {
  require_open(error.found(state.questions.get(answer.question)))
  state.answers.insert(id, answer)
}
