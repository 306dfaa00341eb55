// The run that a member is taken to expect as they enter. They may not notice that it's been
// shortened, so it's the longest that their screen has shown, until a press is stopped.
// `calls.deciding_on` won't do, since it would stop them for a longer run too.
import ../../share/posting { RunLength }
import ../../src/jobs { ShownJob }

pub helper expected_run(job: ShownJob) {
  pub var length = job.posting.run_length
  pub var was_shortened = false

  // A refusal brings the new run to a query at once, but to `job` only when the view is redrawn.
  live refreshed_job = Server.jobs.one(job.id)

  task follow_longer_run {
    restart on job.posting.run_length

    @length = max(@length, job.posting.run_length)
  }

  // Call this when a press that expected `sent` is stopped, so that the next gets through.
  pub fn catch_up(sent: RunLength) {
    @length = (@refreshed_job else job).posting.run_length
    @was_shortened = @length < sent
  }
}
