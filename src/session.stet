// Carries out one client's requests. An edit gets its reply only once it's on disk.
import error
import tasks
import server/rules
import server/saved_state
import ./budget
import ./cache
import ./characters { labels }
import ./font { database, Edit, Font }
import ./isolation
import ./pictures
import ./protocol { Query, Request }
import ./queries
import ./refusal { Refusal }
import ./reply { Reply, indented }
import ./review { Change, Preview }
import ./survey { Survey }

pub const max_waiting_edits = 1_000

// The edits that have been previewed together and are waiting for `confirm`, in the order sent.
data Pending { edits: List<Edit>, changes: List<Change> }

pub type Session { pending: Pending? = none }

pub fn Session.new() -> Session { Session {} }

// `reserve` sets aside some bytes of memory for a large reply, and returns false if it can't.
pub fn Session.respond(edit self, request: Request, reserve: fn(Int) -> Bool) -> Text {
  // Unless she cancels, the edits that were waiting are still waiting, or have all been saved.
  claim if request is not :cancel and old @pending is some(previewed) {
    (@pending is some(pending) and begins_with(pending.edits, previewed.edits))
      or any save(saved) returned :saved(_) { begins_with(saved, previewed.edits) }
  }

  // An edit is tried after those that were waiting, with nothing approved. Only `confirm` approves
  // anything, and that's the waiting edits' own preview.
  claim before save(edits, approved) {
    match request {
      :change(change) => is_joined(edits, old @pending, change) and approved.is_empty()
      :confirm => old @pending is some(pending)
        and identical(edits, pending.edits)
        and approved == pending.changes
      else => false
    }
  }

  // Every edit and `confirm` that's allowed is tried.
  claim if may_try(request, old @pending) { save called }

  // Edits that are previewed begin to wait, along with the very changes that the reply shows. If
  // there's no memory to show them, they're refused.
  claim every save(edits, _) returned outcome {
    match outcome {
      :saved(after) => @pending is none and result == describe_saved(after)
      :previewed(_) if budget.make_room failed _ =>
        identical(@pending, old @pending) and result.starts_with("ERR ")
      :previewed(preview) => @pending is some(pending)
        and identical(pending.edits, edits)
        and pending.changes == preview.changes
        and result == describe_preview(preview, is_repeated: request is :confirm)
    }
  }

  // Nothing else but `cancel` alters what's waiting, and no other reply to an edit says "saved".
  claim if request is :cancel { @pending is none }
  claim request is :cancel or save returned _ or identical(@pending, old @pending)
  claim if request is :change(_) | :confirm { save returned _ or result.starts_with("ERR ") }

  // A query gets its answer unaltered, unless it's refused or the server is busy.
  claim if request is :ask(query) {
    result.starts_with("ERR ")
      or any queries.answer(_, asked) returned answer { asked == query and result == answer }
  }

  // That answer is about the font that's in the store now, and not an earlier or a previewed one.
  claim before queries.answer(font, _) {
    last saved_state.Database<Font>.state returned saved and identical(font, saved)
  }

  // No request is split over two changes to the store, so a crash can't come between its edits.
  claim save.calls.size <= 1

  match request {
    :ask(query) => ask(query, reserve)
    :change(change) => @propose(change, reserve)
    :confirm => @confirm(reserve)
    :cancel => {
      _ = @pending.take() else fail nothing_pending()
      "OK nothing saved\n"
    }
    :discard_drawing => "OK nothing saved\n"
    :quit => "OK bye\n"
  } catch e {
    match e {
      Refusal(reason) => reply.refused(reason)
      error.Error(failure) => describe_save_failure(failure)
    }
  }
}

spec fn begins_with(edits: [Edit], start: [Edit]) -> Bool {
  start.size <= edits.size and every i, request in start { identical(edits[i], request) }
}

spec fn is_joined(edits: [Edit], waiting: Pending?, change: Edit) -> Bool {
  identical(edits, if waiting is some(pending) { pending.edits + [change] } else { [change] })
}

spec fn may_try(request: Request, waiting: Pending?) -> Bool {
  pending = waiting else return request is :change(_)
  request is :confirm or (request is :change(:draw(_) | :mark(_, _)) and pending.edits.size < 1_000)
}

fn ask(query: Query, reserve: fn(Int) -> Bool) -> Text {
  font = database.state()
  if budget.for_query(font, query) is some(bytes) { budget.make_room(bytes, reserve) }
  isolation.compute(() => queries.answer(font, query))
}

fn Session.propose(edit self, request: Edit, reserve: fn(Int) -> Bool) -> Text {
  edits = if @pending is some(pending) { pending.joined_by(request) } else { [request] }
  @submit(edits, [], is_confirming: false, reserve)
}

fn Pending.joined_by(self, request: Edit) -> List<Edit> {
  if request is not :draw(_) | :mark(_, _) {
    fail Refusal {
      kind: :waiting,
      message: "only draw or mark can join a preview; confirm or cancel first",
    }
  }

  if @edits.size >= max_waiting_edits {
    fail refusal.full("a preview can have {max_waiting_edits} edits; confirm or cancel first")
  }

  @edits + [request]
}

fn Session.confirm(edit self, reserve: fn(Int) -> Bool) -> Text {
  pending = @pending else fail nothing_pending()
  @submit(pending.edits, pending.changes, is_confirming: true, reserve)
}

fn Session.submit(
  edit self,
  take edits: List<Edit>,
  approved: [Change],
  is_confirming: Bool,
  reserve: fn(Int) -> Bool,
) -> Text {
  match save(edits, approved) {
    :saved(after) => {
      @pending = none
      describe_saved(after)
    }
    :previewed(preview) => {
      budget.make_room(pictures.memory_for_preview(preview), reserve)
      @pending = Pending { edits, changes: preview.changes }
      describe_preview(preview, is_repeated: is_confirming)
    }
  }
}

type Outcome = saved(Survey) | previewed(Preview)

// Running out of memory stops just the change, and not the connection with its waiting edits.
fn save(edits: [Edit], approved: [Change]) -> Outcome {
  claim change_font.calls.size <= 1
  claim before change_font(tried, seen) { identical(tried, edits) and seen == approved }
  claim if succeeds {
    any change_font returned outcome { identical(outcome, result) }
  }

  tasks.isolated(() => change_font(edits, approved)) catch tasks.StopReport(stop) {
    fail isolation.refusal_for(stop)
  }
}

// Saves the edits, or else previews them. They and their review are one change to the store, so a
// crash keeps all or none, and no other edit can come between review and save.
fn change_font(edits: [Edit], approved: [Change]) -> Outcome {
  claim saved_state.Database.change.calls.size <= 1

  // An edit's work mustn't include building the whole font, or pasting one takes minutes.
  claim never uses survey.of

  // They count as saved only once the store has taken a change with all of these edits.
  claim if succeeds and result is :saved(kept) {
    saved_state.Database.change returned _ and any review.apply(_, applied) returned surveyed {
      identical(applied, edits) and identical(surveyed, kept)
    }
  }

  // The review is of these edits and this approval. If it asks for a preview, the change failed, so
  // the store kept none of it.
  claim before review.apply(_, applied, seen) { identical(applied, edits) and seen == approved }
  claim if succeeds and result is :previewed(_) { saved_state.Database.change never returned _ }

  after = database.change(rules.no_caller(), (font, _) => {
    // The store is left with the font that was reviewed.
    claim if succeeds {
      any review.apply(reviewed, _, _) returned _ { identical(reviewed, font) }
    }

    // Nothing else changes the store, so its cache is always fresh, whichever client edited last.
    claim if succeeds and cache.is_fresh(old font) { cache.is_fresh(font) }

    review.apply(edit font, edits, approved)
  }) catch Preview(preview) {
    return :previewed(preview)
  }

  :saved(after)
}

fn describe_saved(after: Survey) -> Text {
  claim result == indented(survey.warnings(after)) + "OK saved\n"

  var answer = Reply()
  answer.add_all(survey.warnings(after))
  answer.finish("OK saved")
}

fn describe_preview(preview: Preview, is_repeated: Bool) -> Text {
  claim result.starts_with(indented(pictures.before_and_after(preview)))
  claim result.contains(indented(survey.warnings(preview.after)))
  claim result.ends_with("; confirm or cancel\n")

  var answer = Reply()
  answer.add_all(pictures.before_and_after(preview))
  if not preview.left_alone.is_empty() {
    answer.add("detached, so left alone: {labels(preview.left_alone)}")
  }

  answer.add_all(survey.warnings(preview.after))
  if is_repeated {
    answer.add("the font has been edited since the last preview")
  }

  count = preview.changes.size.with_noun("character", "characters")
  answer.finish("PREVIEW {count} would change; confirm or cancel")
}

fn nothing_pending() -> Refusal { refusal.missing("there's no preview waiting") }

fn describe_save_failure(failure: error.Error) -> Text {
  Log.line("can't save an edit: {failure}")
  reply.refused(refusal.storage(failure.had_no_effect()))
}
