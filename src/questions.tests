// Posts of every kind near a member's limit of text, judged by a plain count of what they sent.
import random
import ./deciding
import ./fake_store
import ./proposals { Action, Edit }
import ./topics { Topic }
import ./votes

const now = Moment.epoch()

// An and Bo may both edit in "数学", and An has posted this many bytes, 10 of them in "question".
fn community(posted_by_an: Size) -> State {
  var state = State {}
  topics.add(edit state.topics, "数学", Topic { name: "数学", parent: none })
  ask(edit state, "question", question_by("an", "title", "body."))
  for author in ["an", "bo"] {
    add_answer(edit state, author, answer_by(author, "a"))
    for i in 0..5 {
      votes.cast(edit state, "{author}{i}", "voter{i}", author, :up, now)
    }
  }

  // This stands in for the rest, which would be slow to post in every run.
  long_ago = Question { ..question_by("an", "t", "b"), size_before_edits: posted_by_an - 11 }
  ask(edit state, "long ago", long_ago)
  state
}

fn question_by(author: Str, title: Str, body: Str) -> Question {
  Question { author, title, body, tags: ["数学"], asked_at: now }
}

fn answer_by(author: Str, body: Str) -> Answer {
  Answer { question: "question", author, body, answered_at: now }
}

// Nothing but the limit may refuse a change here.
fn fits(edit state: State, member: Str, change: fn(edit State) fails error.Error) -> Bool {
  outcome = fake_store.save(edit state, member, now, change)
  expect outcome == :saved or outcome == :broke_rule("You have posted too much.")
  outcome == :saved
}

// Each text starts with a mark of its own, so that every edit changes something.
fn some_text(edit rng: random.Rng, mark: Int) -> Text {
  "{mark}." + ["a", "é", "文", "😀"][rng.below(4)].repeat(rng.below(8))
}

// Returns an action and how many bytes of new text it has.
fn some_action(edit rng: random.Rng, mark: Int, question: Question) -> (Action, Int) {
  title = some_text(edit rng, mark)
  body = some_text(edit rng, mark)
  match rng.below(5) {
    0 => (:revise(Edit { title, body: none, tags: none }), title.size)
    1 => (:revise(Edit { title: none, body, tags: ["数学"] }), body.size)
    2 => (:revise(Edit { title, body: question.body, tags: none }), title.size)
    3 => (:revise(Edit { title: question.title, body, tags: none }), body.size)
    else => (:revise(Edit { title, body, tags: none }), title.size + body.size)
  }
}

// An may start over the limit, as in data that was saved before there was one.
test "a post is accepted just when it keeps its author within 20,000,000 bytes" (seed: u32) {
  var rng = random.new(seed), room = rng.between(-50, 400)
  var state = community(20_000_000 - room), asked: List<Text> = ["question"]
  for step in 0..40 {
    id = "step {step}"
    text = some_text(edit rng, step)
    question = asked[rng.below(asked.size)]
    (action, action_size) = some_action(edit rng, step, stored(state, question))
    var size = text.size, is_accepted = false
    match rng.below(4) {
      0 => is_accepted =
        fits(edit state, "an", draft => add_answer(edit draft, id, answer_by("an", text)))
      1 => {
        size += "题".size
        is_accepted =
          fits(edit state, "an", draft => ask(edit draft, id, question_by("an", "题", text)))
        if is_accepted { asked.push(id) }
      }
      2 => {
        size += action_size
        is_accepted = fits(edit state, "an", draft => {
          deciding.propose(edit draft, id, "an", question, action, text, now)
        })

        if is_accepted {
          expect fits(edit state, "bo", draft => deciding.support(edit draft, id, "bo", now))
        }
      }

      // Bo's edit of An's question takes none of An's room and gives none back.
      else => {
        expect fits(edit state, "bo", draft => {
          deciding.propose(edit draft, id, "bo", question, action, text, now)
        })

        expect fits(edit state, "an", draft => deciding.support(edit draft, id, "an", now))
        continue
      }
    }

    expect is_accepted == (size <= room)
    if is_accepted { room -= size }
  }

  expect fits(edit state, "an", draft => votes.cast(edit draft, "last", "an", "bo", :up, now))
}
