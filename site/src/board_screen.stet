// The first screen: the jobs that are waiting for their draw.
import ../../src/jobs
import ./layout { Layout }

view BoardScreen() at "/" in Layout {
  live board = await Server.jobs.board()

  <h1>"On the press"</h1>
  for job in @board {
    <article class="card job-card"><h2>{job.posting.title}</h2></article>
  }
  <button on.click={Server.sign_out("/")}>"Sign out"</button>
}
