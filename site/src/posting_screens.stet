// Where an operator posts a job, and corrects one.
import drafts
import editing { Draft }
import router
import ../../share/posting { Posting }
import ../../src/press
import ./layout { Shell }
import ./posting_fields { PostingFields }
import ./undone_changes { draft_name, undone_changes }

view PostJob() at "/post" in Shell {
  live usual_layout = await Server.press.usual_layout()
  var draft = Draft<Posting>.blank().preset((edit new) => {
    new.sheet.layout.set(@usual_layout)
    new.sheet.shade.set(:cream)
  })

  <title>"Post a job"</title>
  <h1>"Post a job"</h1>
  <form
    edits={edit @draft}
    key={0}
    on.submit={
      id = await Server.press.post(form)
      router.push("/jobs/{id}")
    }
  >
    <drafts.Autosave name="job"/>
    <PostingFields posting={edit @draft} is_sheet_fixed={false}>
      <button class="primary">"Post it"</button>
      <button
        type="button"
        on.click={
          form.reset()
          router.push("/")
        }
      >
        "Cancel"
      </button>
    </PostingFields>
  </form>
}

view CorrectJob(id: Int) at "/jobs/{id}/correct" in Shell {
  live saved = await Server.press.to_correct(id)
  var draft = Draft.of(@saved.posting)
  live sheet_changes =
    undone_changes(id, @draft, @saved, on.undo: @draft.sheet.set(@saved.posting.sheet))

  fn close() {
    @sheet_changes.forget()
    router.push("/jobs/{id}")
  }

  <title>"Correct a job"</title>
  <h1>"Correct job {id}"</h1>
  if @saved.is_sheet_fixed {
    <p class="alert">
      "Someone has entered, so the paper, inks and measurements are fixed, and the run can be lengthened but not shortened. If they're wrong, call the job off and post it again."
    </p>
  }
  <form
    edits={edit @draft}
    key={id}
    on.submit={
      await Server.press.correct(id, form)
      close()
    }
  >
    <drafts.Autosave name={draft_name}/>
    <PostingFields posting={edit @draft} is_sheet_fixed={@saved.is_sheet_fixed}>
      <button class="primary">"Save"</button>
      <button
        type="button"
        on.click={
          form.reset()
          close()
        }
      >
        "Cancel"
      </button>
      if @sheet_changes.were_undone {
        <p class="alert warning" role="alert">
          "Someone entered, so your changes to the paper, inks and measurements were undone."
        </p>
      }
    </PostingFields>
  </form>
}
