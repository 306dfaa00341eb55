// The first entry fixes a job's sheet, so it undoes a correction's unsaved changes to that sheet.
// The operator has to be told, even if her form was closed at the time.
import drafts
import editing { Draft }
import ../../share/posting { Posting }
import ../../src/press { Correctable }

// The name that a correction's draft is kept under.
pub const draft_name = "job"

// Watches a correction, and calls `on.undo` when its sheet has to be put back as it's saved.
pub helper undone_changes(job_id: Int, draft: Draft<Posting>, saved: Correctable, on.undo) {
  pub var were_undone = comes_back_undone(job_id, saved.is_sheet_fixed)
  live changes_sheet = draft.sheet.value() != saved.posting.sheet

  task undo_once_fixed {
    run while saved.is_sheet_fixed and @changes_sheet

    // Another operator's change reaches the draft a moment late, and mustn't be taken for hers.
    await sleep(0ms)
    on.undo()
    @were_undone = true
  }

  task keep_for_next_opening {
    restart on draft

    // A form with no changes has no draft of its own. What's kept may then be about another tab's,
    // and just opening this one mustn't erase it.
    if draft.value() == saved.posting { return }
    keep(job_id, if @were_undone { :undone } else if @changes_sheet { :typed } else { none })
  }

  // Call this once the correction is saved or canceled.
  pub fn forget() { keep(job_id, none) }
}

// ## What's kept on the device

// What became of a half-filled correction's changes to the sheet, if it made any. Its draft doesn't
// say what it has lost, or why it can't be put back.
type SheetChanges = typed | undone

fn storage_key(job_id: Int) -> Text { "sheet changes {job_id}" }

fn keep(job_id: Int, changes: SheetChanges?) {
  _ = Storage.set(:unsent, storage_key(job_id), changes?.name)
}

// Either her changes were undone before she left, or they can't be put back now.
fn comes_back_undone(job_id: Int, is_sheet_fixed: Bool) -> Bool {
  kept = Storage.get(:unsent, storage_key(job_id)) else return false
  drafts.exists(draft_name) and (is_sheet_fixed or kept == SheetChanges.undone.name)
}
