// Commits edits to the store if they pass review. They count as saved only once they're on disk.
import error
import tasks
import server/rules
import server/saved_state
import ./cache
import ./font { database, Edit }
import ./isolation
import ./refusal { Refusal }
import ./review { Change, Preview }
import ./survey { Shortlist }

pub type Outcome = saved(Shortlist) | previewed(Preview)

// This fails with a refusal if an edit can't be made, the store fails or memory runs out.
pub fn commit_in_own_task(edits: [Edit], approved: [Change]) -> Outcome {
  claim commit_if_approved.calls.size <= 1
  claim before commit_if_approved(tried, seen) { identical(tried, edits) and seen == approved }
  claim if succeeds {
    any commit_if_approved returned outcome { identical(outcome, result) }
  }

  tasks.isolated(() => commit_if_approved(edits, approved)) catch e {
    match e {
      Refusal(reason) => fail reason
      tasks.StopReport(stop) => fail isolation.refusal_for(stop)
      error.Error(failure) => {
        Log.line("can't save an edit: {failure}")
        fail refusal.storage(failure.had_no_effect())
      }
    }
  }
}

// Saves the edits, or else previews them. They and their review are one change to the store, so a
// crash keeps all or none, and no other edit can come between review and save.
fn commit_if_approved(edits: [Edit], approved: [Change]) -> Outcome {
  claim saved_state.Database.change.calls.size <= 1

  // An edit's work mustn't include building the whole font, or pasting one takes minutes.
  claim never uses survey.of

  // They count as saved only once the store has taken a change with all of these edits.
  claim if succeeds and result is :saved(reported) {
    saved_state.Database.change returned _ and any review.apply(_, applied) returned reviewed {
      identical(applied, edits) and identical(reviewed, reported)
    }
  }

  // The review is of these edits and this approval. If it asks for a preview, the change failed, so
  // the store kept none of it.
  claim before review.apply(_, applied, seen) { identical(applied, edits) and seen == approved }
  claim if succeeds and result is :previewed(_) { saved_state.Database.change never returned _ }

  shortlist = database.change(rules.no_caller(), (font, _) => {
    // The store is left with the font that was reviewed.
    claim if succeeds {
      any review.apply(reviewed, _, _) returned _ { identical(reviewed, font) }
    }

    // Nothing else changes the store, so its cache is always fresh, whichever client edited last.
    claim if succeeds and cache.is_fresh(old font) { cache.is_fresh(font) }

    review.apply(edit font, edits, approved)
  }) catch Preview(preview) {
    return :previewed(preview)
  }

  :saved(shortlist)
}
