// A member's own slips and results.
import ../../share/reading_order { isolated }
import ../../src/slips { PastEntry }

pub view MySlips(count: Int) {
  <p class="row my-slips">
    <SlipFan count={count}/>
    <span>
      "You have "<a href="/slips">{count.with_noun("slip", "slips")}</a>" for your next draw."
    </span>
  </p>
}

pub view SlipFan(count: Int) {
  <span aria-hidden="true">
    for _ in 0..min(count, 12) { <span class="slip"></span> }
  </span>
}

pub view PastEntries(past: [PastEntry]) {
  if past.is_empty() {
    <p class="muted">
      "Your results will be listed here. Each draw that you lose earns you an extra slip."
    </p>
  } else {
    <ul class="list past-entries">
      for entry in past {
        <li>
          <div>
            {isolated(entry.piece_title)}
            <small><a href="/jobs/{entry.job_id}">{isolated(entry.job_title)}</a></small>
          </div>
          match entry.fate {
            :won => <span class="badge success">"Won"</span>
            :no_room => <span class="badge">"No room"</span>
            :no_clean_cut => <span class="badge">"No clean cut"</span>
            :called_off => <span class="badge warning">"Called off"</span>
          }
        </li>
      }
    </ul>
  }
}
