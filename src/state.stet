// The stored data, and the rules that every change to it has to pass.
import server/saved_state { Tx }
import server/store
import ./access
import ./questions { Answer, AnswerId, AnswerIndexes, Question, QuestionId, QuestionIndexes }
import ./topics { Topics }

const max_posts_per_member = 20_000

pub data State {
  topics: Topics = store.Table(),
  questions: store.Table<QuestionId, Question, store.InMemory, QuestionIndexes> = store.Table(),
  answers: store.Table<AnswerId, Answer, store.InMemory, AnswerIndexes> = store.Table(),
}

pub State is store.Tables

pub const database = saved_state.Database<State>.new()

pub State is saved_state.Stored {
  keeps_members = true

  fn rules(before: State, after: State, edit tx: Tx) {
    // A new table won't compile until it's listed here.
    State { topics, questions, answers } = after

    by_moderator = topics.all_changes(before.topics, (_, _, _) => access.is_by_moderator(tx))
    tx.guard_rule("only a moderator changes the topic tree", by_moderator)

    own_posts = questions.all_new_values(before.questions, it => it.author, id => id == tx.user_id)
      and answers.all_new_values(before.answers, it => it.author, id => id == tx.user_id)
    tx.guard_rule("nobody posts in another member's name", own_posts)

    post_count = questions.count_by(it => it.author, tx.user_id)
      + answers.count_by(it => it.author, tx.user_id)
    tx.guard_rule(
      "a member's posts are within the quota",
      post_count <= max_posts_per_member,
      message: "You have posted too much.",
    )
  }
}
