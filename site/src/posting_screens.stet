// Where an operator posts a job, and corrects one.
import drafts
import editing { Draft }
import router
import ../../share/posting { Posting }
import ../../src/press
import ./layout { Shell }
import ./posting_fields { PostingFields }

view PostJob() at "/post" in Shell {
  live usual_layout = await Server.press.usual_layout()
  var draft = Draft<Posting>.blank().preset((edit new) => {
    new.sheet.layout.set(@usual_layout)
    new.sheet.shade.set(:cream)
  })

  <title>"Post a job"</title>
  <h1>"Post a job"</h1>
  <form
    edits={edit @draft}
    key={0}
    on.submit={
      id = await Server.press.post(form)
      router.push("/jobs/{id}")
    }
  >
    <drafts.Autosave name="job"/>
    <PostingFields posting={edit @draft} is_sheet_fixed={false}>
      <button class="primary">"Post it"</button>
      <button
        type="button"
        on.click={
          form.reset()
          router.push("/")
        }
      >
        "Cancel"
      </button>
    </PostingFields>
  </form>
}

view CorrectJob(id: Int) at "/jobs/{id}/correct" in Shell {
  live saved = await Server.press.to_correct(id)
  var draft = Draft.of(@saved.posting)

  live changes_sheet = @draft.sheet.value() != @saved.posting.sheet
  var was_undone = comes_back_undone(id, @saved.is_sheet_fixed)

  // Someone may enter while the form is open. Whatever was typed about the sheet then has to go.
  task restore_sheet {
    run while @saved.is_sheet_fixed and @changes_sheet

    // Another operator's change reaches the draft a moment late, and mustn't be taken for hers.
    await sleep(0ms)
    @draft.sheet.set(@saved.posting.sheet)
    @was_undone = true
  }

  task follow_draft {
    restart on @draft

    if @draft.value() == @saved.posting { return }
    keep_changes(id, if @was_undone { :undone } else if @changes_sheet { :typed } else { none })
  }

  fn close() {
    keep_changes(id, none)
    router.push("/jobs/{id}")
  }

  <title>"Correct a job"</title>
  <h1>"Correct job {id}"</h1>
  if @saved.is_sheet_fixed {
    <p class="alert">
      "Someone has entered, so the paper, inks and measurements are fixed, and the run can be lengthened but not shortened. If they're wrong, call the job off and post it again."
    </p>
  }
  <form
    edits={edit @draft}
    key={id}
    on.submit={
      await Server.press.correct(id, form)
      close()
    }
  >
    <drafts.Autosave name="job"/>
    <PostingFields posting={edit @draft} is_sheet_fixed={@saved.is_sheet_fixed}>
      <button class="primary">"Save"</button>
      <button
        type="button"
        on.click={
          form.reset()
          close()
        }
      >
        "Cancel"
      </button>
      if @was_undone {
        <p class="alert warning" role="alert">
          "Someone entered, so your changes to the paper, inks and measurements were undone."
        </p>
      }
    </PostingFields>
  </form>
}

// What became of a half-filled correction's changes to the sheet, if it made any. This is kept on
// the device beside its draft, which doesn't say what it has lost, or why it can't be put back.
type SheetChanges = typed | undone

fn keep_changes(job_id: Int, changes: SheetChanges?) {
  _ = Storage.set(:unsent, "sheet changes {job_id}", changes?.name)
}

fn comes_back_undone(job_id: Int, is_sheet_fixed: Bool) -> Bool {
  kept = Storage.get(:unsent, "sheet changes {job_id}") else return false
  drafts.exists("job") and (is_sheet_fixed or kept == SheetChanges.undone.name)
}
