// One job. What it offers depends on whether its draw has been held.
import locale
import ../../share/reading_order { isolated }
import ../../src/jobs { ShownJob }
import ../../src/slips
import ./draw_show { DrawShow }
import ./layout { Shell }
import ./job_ticket { JobTicket }
import ./my_entry { MyEntry }
import ./operator_bar { OperatorBar }

view JobScreen(id: Int, replay: Bool = false) at "/jobs/{id}" in Shell {
  live job = await Server.jobs.one(id)
  live my_slips = await Server.slips.mine()
  live posting = @job.posting
  var came_before_draw = @job.stage is :open

  <title>{isolated(@posting.title)}</title>
  <header>
    <hgroup>
      <h1>{isolated(@posting.title)}</h1>
      <p>"Job {id} · {progress(@job)}"</p>
    </hgroup>
    if @job.stage is :open and @job.entry_count is some(count) {
      <OperatorBar job={@job} entry_count={count}/>
    }
  </header>
  match @job.stage {
    :open => {
      <JobTicket posting={@posting}/>
      <MyEntry key={@job.id} job={@job} slips={@my_slips}/>
    }
    :drawn(held) => {
      <DrawShow posting={@posting} held={held} plays_at_once={replay or @came_before_draw}/>
    }
    :called_off => {
      <p class="alert warning">
        "This job was called off, so there's no draw. Nobody's slips have changed."
      </p>
      <JobTicket posting={@posting}/>
    }
  }
}

fn progress(job: ShownJob) -> Text {
  match job.stage {
    :open => "Plates on {locale.date(job.posting.plates_on)}"
    :drawn(held) => "Drawn by {isolated(held.operator)} on {locale.moment_date(held.held_at)}"
    :called_off => "Called off"
  }
}
