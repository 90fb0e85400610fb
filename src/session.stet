// Carries out one client's requests, and keeps her waiting edits until they're saved or canceled.
import server/saved_state
import ./budget
import ./font { database, Edit, Font }
import ./isolation
import ./pictures
import ./protocol { Query, Request }
import ./queries
import ./refusal { Refusal }
import ./reply
import ./report
import ./review { Change }
import ./saving { commit_in_own_task }

pub const max_waiting_edits = 1_000

// The edits that have been previewed together and are waiting for `confirm`, in the order sent.
data Pending { edits: List<Edit>, changes: List<Change> }

pub type Session { pending: Pending? = none }

pub fn Session.new() -> Session { Session {} }

// `reserve` sets aside some bytes of memory for a large reply, and returns false if it can't.
pub fn Session.respond(edit self, request: Request, reserve: fn(Int) -> Bool) -> Text {
  // Unless she cancels, the edits that were waiting are still waiting, or have all been saved.
  claim if request is not :cancel and old @pending is some(previewed) {
    (@pending is some(pending) and begins_with(pending.edits, previewed.edits))
      or any commit_in_own_task(saved) returned :saved(_) { begins_with(saved, previewed.edits) }
  }

  // An edit is tried after those that were waiting, with nothing approved. Only `confirm` approves
  // anything, and that's the waiting edits' own preview.
  claim before commit_in_own_task(edits, approved) {
    match request {
      :change(change) => is_joined(edits, old @pending, change) and approved.is_empty()
      :confirm => old @pending is some(pending)
        and identical(edits, pending.edits)
        and approved == pending.changes
      else => false
    }
  }

  // Every edit and `confirm` that's allowed is tried.
  claim if may_try(request, old @pending) { commit_in_own_task called }

  // Edits that are previewed begin to wait, along with the very changes that the reply shows. If
  // there's no memory to show them, they're refused.
  claim every commit_in_own_task(edits, _) returned outcome {
    match outcome {
      :saved(shortlist) => @pending is none and result == report.saved(shortlist)
      :previewed(_) if budget.make_room failed _ =>
        identical(@pending, old @pending) and result.starts_with("ERR ")
      :previewed(preview) => @pending is some(pending)
        and identical(pending.edits, edits)
        and pending.changes == preview.changes
        and result == report.previewed(preview, is_repeated: request is :confirm)
    }
  }

  // Nothing else but `cancel` alters what's waiting, and no other reply to an edit says "saved".
  claim if request is :cancel { @pending is none }
  claim request is :cancel or commit_in_own_task returned _ or identical(@pending, old @pending)
  claim if request is :change(_) | :confirm {
    commit_in_own_task returned _ or result.starts_with("ERR ")
  }

  // A query gets its answer unaltered, unless it's refused or the server is busy.
  claim if request is :ask(query) {
    result.starts_with("ERR ")
      or any queries.answer(_, asked) returned answer { asked == query and result == answer }
  }

  // That answer is about the font that's in the store now, and not an earlier or a previewed one.
  claim before queries.answer(font, _) {
    last saved_state.Database<Font>.state returned saved and identical(font, saved)
  }

  // No request is split over two changes to the store, so a crash can't come between its edits.
  claim commit_in_own_task.calls.size <= 1

  match request {
    :ask(query) => ask(query, reserve)
    :change(change) => @propose(change, reserve)
    :confirm => @confirm(reserve)
    :cancel => {
      _ = @pending.take() else fail nothing_pending()
      report.nothing_saved
    }
    :discard_drawing => report.nothing_saved
    :quit => report.bye
  } catch Refusal(reason) {
    reply.refused(reason)
  }
}

spec fn begins_with(edits: [Edit], start: [Edit]) -> Bool {
  start.size <= edits.size and every i, request in start { identical(edits[i], request) }
}

spec fn is_joined(edits: [Edit], waiting: Pending?, change: Edit) -> Bool {
  identical(edits, if waiting is some(pending) { pending.edits + [change] } else { [change] })
}

spec fn may_try(request: Request, waiting: Pending?) -> Bool {
  pending = waiting else return request is :change(_)
  request is :confirm or (request is :change(:draw(_) | :mark(_, _)) and pending.edits.size < 1_000)
}

fn ask(query: Query, reserve: fn(Int) -> Bool) -> Text {
  font = database.state()
  if budget.for_query(font, query) is some(bytes) { budget.make_room(bytes, reserve) }
  isolation.compute(() => queries.answer(font, query))
}

fn Session.propose(edit self, request: Edit, reserve: fn(Int) -> Bool) -> Text {
  edits = if @pending is some(pending) { pending.joined_by(request) } else { [request] }
  @save_or_keep_waiting(edits, [], is_confirming: false, reserve)
}

fn Pending.joined_by(self, request: Edit) -> List<Edit> {
  if request is not :draw(_) | :mark(_, _) {
    fail Refusal {
      kind: :waiting,
      message: "only draw or mark can join a preview; confirm or cancel first",
    }
  }

  if @edits.size >= max_waiting_edits {
    fail refusal.full("a preview can have {max_waiting_edits} edits; confirm or cancel first")
  }

  @edits + [request]
}

fn Session.confirm(edit self, reserve: fn(Int) -> Bool) -> Text {
  pending = @pending else fail nothing_pending()
  @save_or_keep_waiting(pending.edits, pending.changes, is_confirming: true, reserve)
}

// Afterward these edits are either saved, or waiting in place of any that were. If they're refused,
// what was waiting still is.
fn Session.save_or_keep_waiting(
  edit self,
  take edits: List<Edit>,
  approved: [Change],
  is_confirming: Bool,
  reserve: fn(Int) -> Bool,
) -> Text {
  match commit_in_own_task(edits, approved) {
    :saved(shortlist) => {
      @pending = none
      report.saved(shortlist)
    }
    :previewed(preview) => {
      budget.make_room(pictures.memory_for_preview(preview), reserve)
      @pending = Pending { edits, changes: preview.changes }
      report.previewed(preview, is_repeated: is_confirming)
    }
  }
}

fn nothing_pending() -> Refusal { refusal.missing("there's no preview waiting") }
