// What an operator can do to a job that's waiting for its draw.
import calls
import icons { Icon }
import locale
import widgets/dialog
import ../../share/reading_order { isolated }
import ../../src/jobs { ShownJob }
import ../../src/press { Stakes }

pub view OperatorBar(job: ShownJob, entry_count: Int) {
  live drawing = calls.deciding_on(job.posting)
  live calling_off = calls.deciding_on(Stakes { posting: job.posting, entry_count })

  fn start_draw() {
    plates_on = job.posting.plates_on
    var detail = "This closes the entries. A draw happens once, and nobody can run it again."
    if locale.local_date(Clock.now()) is some(today) and today < plates_on {
      detail += " The plates aren't due until {locale.date(plates_on)}, so others may still mean to enter."
    }

    if await dialog.confirm(
      "Start the draw?",
      detail: detail,
      accept: "Draw now",
      decline: "Not yet",
    ) {
      await Server.press.start_draw(job.id, @drawing.seen)
    }
  }

  fn call_off() {
    detail = "There will be no draw, and nobody's slips will change. This can't be undone."
    if await dialog.confirm(
      "Call off {isolated(job.posting.title)}?",
      detail: detail,
      accept: "Call it off",
      decline: "Keep it",
      is_destructive: true,
    ) {
      await Server.press.call_off(job.id, @calling_off.seen)
    }
  }

  <div class="row">
    <span class="badge">{entry_count.with_noun("sealed entry", "sealed entries")}</span>
    <a class="button ghost" href="/jobs/{job.id}/correct">"Correct"</a>
    <button class="ghost" on.click={await call_off()}>"Call off"</button>
    <button class="primary" disabled={entry_count == 0} on.click={await start_draw()}>
      <Icon name={icons.ticket}/>"Start the draw"
    </button>
  </div>
}
