// A member's own slips and results.
import ../../share/reading_order { isolated }
import ../../src/slips { PastEntry }
import ./fate_badge { FateBadge }

pub view MySlips(count: Int) {
  <p class="row my-slips">
    <SlipFan count={count}/>
    <span>
      "You have "<a href="/slips">{count.with_noun("slip", "slips")}</a>" for your next draw."
    </span>
  </p>
}

pub view SlipFan(count: Int) {
  <span aria-hidden="true">
    for _ in 0..min(count, 12) { <span class="slip"></span> }
  </span>
}

pub view PastEntries(past: [PastEntry]) {
  if past.is_empty() {
    <p class="muted">
      "Your results will be listed here. Each draw that you lose earns you an extra slip."
    </p>
  } else {
    <ul class="list past-entries">
      for entry in past {
        <li>
          <div>
            {isolated(entry.piece_title)}
            <small><a href="/jobs/{entry.job_id}">{isolated(entry.job_title)}</a></small>
          </div>
          if entry.fate is some(fate) {
            <FateBadge fate={fate}/>
          } else {
            <span class="badge warning">"Called off"</span>
          }
        </li>
      }
    </ul>
  }
}
