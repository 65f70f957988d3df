// Runs each review in the background, a batch at a time. A job is saved along with its correction,
// so a crash can't lose it.
import cores
import error
import json { Json }
import tasks
import server/jobs
import server/saved_state { Tx }
import ./corrections { CorrectionId }
import ./proposals { ProposalId }
import ./review { Batch }
import ./state { database, State }

// A batch's findings are saved in one change, which other writers wait for.
const batch_size = 10_000

data Position { correction: CorrectionId, after: ProposalId? }
Position is Json { is_saved = true }

data Reviews {}

Reviews is jobs.Queue {
  name = "reviews"
  Value = Position
}

pub fn schedule(edit tx: Tx, correction: CorrectionId, after: ProposalId? = none) {
  Reviews {}.add(edit tx, "community", Position { correction, after })
}

fn examine(job: jobs.Job<Position>) -> Batch {
  // No scene has enough decisions for a second batch, so only this would notice a wrong start.
  claim before review.examine(_, correction, after, _) {
    correction == job.value.correction and after == job.value.after
  }

  state = database.state()
  cores.compute(() => review.examine(state, job.value.correction, job.value.after, batch_size))
    else fail error.unavailable("the review was interrupted")
}

fn save(edit state: State, edit tx: Tx, position: Position, batch: Batch) {
  review.save(edit state, position.correction, batch)
  if batch.last is not none { schedule(edit tx, position.correction, batch.last) }
}

pub fn run() {
  // One batch may replay nearly every vote in the community.
  options = jobs.Options {
    give_up: :not_ever,
    max_concurrent: 1,
    try_timeout: 20m,
    limits: tasks.Limits { cpu: :total(10m) },
  }

  Reviews {}.run(database, :exact, examine, save, options)
}
