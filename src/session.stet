// Carries out one client's requests. An edit gets its reply only once it's on disk.
import cores
import error
import server/rules
import ./characters { labels }
import ./font { database, Edit }
import ./pictures
import ./protocol { Query, Request }
import ./queries
import ./refusal { Refusal }
import ./reply { Reply }
import ./review { Change, Preview }
import ./survey

// An edit that has been previewed, and is waiting for `confirm`.
data Pending { request: Edit, changes: List<Change> }

pub type Session { pending: Pending? = none }

pub fn Session.new() -> Session { Session {} }

pub fn Session.respond(edit self, request: Request) -> Text {
  // Unless she cancels, the edits that were waiting are still waiting, or have all been saved.
  claim if request is not :cancel and old @pending is some(previewed) {
    (@pending is some(pending) and identical(pending.request, previewed.request))
      or any save(saved) returned none { identical(saved, previewed.request) }
  }

  match request {
    :ask(query) => ask(query)
    :change(change) => @propose(change)
    :confirm => @confirm()
    :cancel => {
      _ = @pending.take() else fail nothing_pending()
      "OK nothing saved\n"
    }
    :discard_drawing => "OK nothing saved\n"
    :quit => "OK bye\n"
  } catch e {
    match e {
      Refusal(reason) => reply.refused(reason)
      error.Error(failure) => describe_save_failure(failure)
    }
  }
}

// Ranking a large font takes seconds, and other clients shouldn't wait for it.
fn ask(query: Query) -> Text {
  font = database.state()
  cores.compute(() => queries.answer(font, query)) else reply.busy
}

fn Session.propose(edit self, request: Edit) -> Text {
  var answer = Reply()
  if @pending is not none {
    answer.add("the last preview wasn't confirmed, so it's dropped")
  }

  @pending = save(request, [], edit answer)
  answer.finish(@status())
}

fn Session.confirm(edit self) -> Text {
  pending = @pending else fail nothing_pending()
  var answer = Reply()
  @pending = save(pending.request, pending.changes, edit answer)
  if @pending is not none {
    answer.add("the font has been edited since the last preview")
  }

  answer.finish(@status())
}

fn Session.status(self) -> Text {
  pending = @pending else return "OK saved"
  count = pending.changes.size.with_noun("character", "characters")
  "PREVIEW {count} would change; confirm or cancel"
}

// Saves the edit, or else previews it and returns it. The review is inside the store's change, so
// no other edit can come between it and the save.
fn save(request: Edit, approved: [Change], edit answer: Reply) -> Pending? {
  after = database.change(
    rules.no_caller(),
    (font, _) => review.apply(edit font, request, approved),
  ) catch Preview(preview) {
    describe_preview(preview, edit answer)
    return Pending { request, changes: preview.changes }
  }

  answer.add_all(survey.warnings(after))
  none
}

fn describe_preview(preview: Preview, edit answer: Reply) {
  answer.add_all(pictures.before_and_after(preview))
  if not preview.left_alone.is_empty() {
    answer.add("detached, so left alone: {labels(preview.left_alone)}")
  }

  answer.add_all(survey.warnings(preview.after))
}

fn nothing_pending() -> Refusal { refusal.missing("there's no preview waiting") }

fn describe_save_failure(failure: error.Error) -> Text {
  Log.line("can't save an edit: {failure}")
  outcome = if failure.had_no_effect() { "wasn't saved" } else { "may not have been saved" }
  "ERR storage: the edit {outcome}\n"
}
