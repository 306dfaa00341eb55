// The first screen: the jobs that are waiting for their draw.
import icons { Icon }
import locale
import widgets/dialog
import ../../share/reading_order { isolated }
import ../../src/account
import ../../src/jobs { ShownJob }
import ../../src/samples
import ../../src/slips
import ./inks { InkList }
import ./layout { Shell }
import ./my_luck { MySlips, PastEntries }
import ./sheet_drawing { SheetDrawing, Vacancy }

view BoardScreen() at "/" in Shell {
  live board = await Server.jobs.board()
  live my_slips = await Server.slips.mine()
  live past = await Server.slips.my_past_entries()
  live is_operator = await Server.account.is_operator()
  live may_load_samples = await Server.jobs.may_load_samples()

  <header>
    <hgroup>
      <h1>"On the press"</h1>
      <p>
        "Each of these covers leaves some paper over. Enter a small piece, and it may ride along."
      </p>
    </hgroup>
    if @is_operator {
      <a class="button primary" href="/post"><Icon name={icons.plus}/>"Post a job"</a>
    }
  </header>
  <div class="bench board">
    <div class="stack">
      for job in @board { <JobCard job={job}/> }
      if @board.is_empty() {
        <div class="empty">
          <p>"No job is waiting for a draw. The next one will appear here when it's posted."</p>
          if @may_load_samples {
            <button on.click={await load_samples()}>"Load the samples"</button>
          }
        </div>
      }
    </div>
    <aside class="card stack">
      <h2>"Your luck"</h2>
      <MySlips count={@my_slips}/>
      <PastEntries past={@past}/>
    </aside>
  </div>
}

fn load_samples() {
  detail = "They add nine made-up members and five jobs, and can't be removed. Load them only to try the app."
  if await dialog.confirm("Load the samples?", detail: detail, accept: "Load them") {
    await Server.samples.load()
  }
}

view JobCard(job: ShownJob) {
  (posting, sheet) = (job.posting, job.posting.sheet)

  <article class="card job-card">
    <div class="press-bed">
      <SheetDrawing sheet={sheet} title={posting.title}>
        <Vacancy spare={sheet.layout.spare}/>
      </SheetDrawing>
    </div>
    <div class="stack">
      <hgroup>
        <h2><a href="/jobs/{job.id}">{isolated(posting.title)}</a></h2>
        <p>"Plates on {locale.date(posting.plates_on)}"</p>
      </hgroup>
      <p class="run">
        "{posting.run_length.with_noun("sheet", "sheets")} of {isolated(sheet.paper)}"
      </p>
      <InkList inks={sheet.inks}/>
      <div class="row">
        if job.my_piece is some(piece) {
          <span class="badge success">"You entered {isolated(piece.title)}"</span>
        } else {
          <span class="badge primary">"Open for your piece"</span>
        }
        if job.entry_count is some(count) {
          <span class="badge">{count.with_noun("entry", "entries")}</span>
        }
      </div>
    </div>
  </article>
}
