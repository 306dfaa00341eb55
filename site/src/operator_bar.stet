// What an operator can do to a job that's waiting for its draw.
import calls
import widgets/dialog
import ../../src/jobs { ShownJob }
import ../../src/press

pub view OperatorBar(job: ShownJob, entry_count: Int) {
  live decision = calls.deciding_on(job.posting)

  fn call_off() {
    detail = "There will be no draw, and nobody's slips will change. This can't be undone."
    if await dialog.confirm(
      "Call off {job.posting.title}?",
      detail: detail,
      accept: "Call it off",
      decline: "Keep it",
      is_destructive: true,
    ) {
      await Server.press.call_off(job.id, @decision.seen)
    }
  }

  <div class="row">
    <span class="badge">{entry_count.with_noun("sealed entry", "sealed entries")}</span>
    <a class="button ghost" href="/jobs/{job.id}/correct">"Correct"</a>
    <button class="ghost" on.click={await call_off()}>"Call off"</button>
  </div>
}
