// A request's work runs in a task of its own. Running out of memory then stops just that task, and
// not the connection with its waiting edits.
import cores
import tasks
import ./refusal { Refusal }

// Lets other clients carry on meanwhile, since ranking a large font takes seconds.
pub fn compute<R: Copy + Owned>(work: pure fn() -> R fails Refusal allowing tasks.Pauses) -> R {
  finished = tasks.isolated(() => cores.compute(work)) catch tasks.StopReport(stop) {
    fail refusal_for(stop)
  }

  // `cores.compute` gives none if this task is canceled, as it can be by a shutdown, or has a
  // deadline that it can't meet. It never does for a lack of memory.
  finished else fail refusal.try_later()
}

// Anything but a lack of memory is a bug. A task that had a side effect had begun to save an edit.
pub fn refusal_for(stop: tasks.StopReport) -> Refusal {
  if stop.reason is not :memory { panic("a request was stopped: {stop}") }
  if stop.had_side_effect { refusal.storage(had_no_effect: false) } else { refusal.no_memory() }
}
