// A member's own entry for an open job: making it, looking at it, changing it and withdrawing it.
import calls { Seen }
import drafts
import editing { Draft }
import icons { Icon }
import widgets/dialog
import widgets/toasts
import ../../share/piece { Piece }
import ../../share/reading_order { isolated }
import ../../src/entries
import ../../src/jobs { ShownJob }
import ./expected_run { expected_run }
import ./inks { InkList }
import ./my_luck { MySlips }
import ./piece_fields { PieceFields, PiecePreview }

pub view MyEntry(job: ShownJob, slips: Int) {
  if job.my_piece is some(piece) {
    <SavedEntry job={job} piece={piece} slips={slips}/>
  } else {
    <NewEntry job={job}/>
  }
}

view NewEntry(job: ShownJob) {
  live decision = calls.deciding_on(job.posting.sheet)
  var draft = Draft<Piece>.blank()
  live expected = expected_run(job)

  <div class="bench">
    <DraftPreview job={job} draft={@draft}/>
    <form
      class="card"
      edits={edit @draft}
      key={job.id}
      on.submit={
        // allow(unchecked-edit): a refresh never lowers the run that's expected.
        seen_run = Seen.of(@expected.length)
        await Server.entries.enter(job.id, @decision.seen, seen_run, form) catch error {
          if error.code == "changed_elsewhere" { @expected.catch_up(sent: seen_run.value) }
          fail error
        }

        toasts.show("Your piece is in the hat.", kind: :success)
      }
    >
      <h2>"Enter a piece"</h2>
      <drafts.Autosave name="new piece"/>
      <PieceFields
        piece={edit @draft}
        sheet={job.posting.sheet}
        size_limit={job.posting.size_limit}
      />
      if @expected.was_shortened {
        <p class="alert warning" role="status">
          "The run is now {job.posting.run_length.with_noun("sheet", "sheets")}."
        </p>
      }
      <button class="primary">"Put it in the hat"</button>
    </form>
  </div>
}

view SavedEntry(job: ShownJob, piece: Piece, slips: Int) {
  live decision = calls.deciding_on(piece)
  var is_changing = false

  fn withdraw() {
    if await dialog.confirm(
      "Withdraw {isolated(piece.title)}?",
      accept: "Withdraw it",
      is_destructive: true,
    ) {
      await Server.entries.withdraw(job.id, @decision.seen)
    }
  }

  if @is_changing {
    <ChangedEntry job={job} piece={piece} on.close={@is_changing = false}/>
  } else {
    <div class="bench">
      <PiecePreview posting={job.posting} piece={copy piece}/>
      <section class="card stack my-entry">
        <span class="status success">"In the hat"</span>
        <h2>{isolated(piece.title)}</h2>
        <p>
          "{piece.width} × {piece.height} mm, "
          if piece.may_turn { "may be turned against the grain" } else { "with the grain only" }
        </p>
        <InkList inks={piece.inks}/>
        <p>"If it wins, you get {job.posting.run_length.with_noun("copy", "copies")}."</p>
        <MySlips count={slips}/>
        <p class="muted">
          <Icon name={icons.lock}/>" Nobody else can see it until the draw, not even the operator."
        </p>
        <div class="row">
          <button on.click={@is_changing = true}>"Change"</button>
          <button class="ghost" on.click={await withdraw()}>"Withdraw"</button>
        </div>
      </section>
    </div>
  }
}

view ChangedEntry(job: ShownJob, piece: Piece, on.close) {
  var draft = Draft.of(piece)

  <div class="bench">
    <DraftPreview job={job} draft={@draft}/>
    <form
      class="card"
      edits={edit @draft}
      key={job.id}
      on.submit={
        await Server.entries.change(job.id, form)
        on.close()
      }
    >
      <h2>"Change your piece"</h2>
      <drafts.Autosave name="changed piece"/>
      <PieceFields
        piece={edit @draft}
        sheet={job.posting.sheet}
        size_limit={job.posting.size_limit}
      />
      <footer>
        <button class="primary">"Save"</button>
        <button
          type="button"
          on.click={
            form.reset()
            on.close()
          }
        >
          "Cancel"
        </button>
      </footer>
    </form>
  </div>
}

view DraftPreview(job: ShownJob, draft: Draft<Piece>) {
  <PiecePreview posting={job.posting} piece={piece_fields.sketch(draft, job.posting.sheet)}/>
}
