import calls { Edit }
import test_tabs { css }
import server/scenarios { TestClient }
import ../../share/piece { Piece, PieceTitle }
import ../account { signed_in }
import ../fixtures { card, cover_job, drawing, entering, posting_job, with_one_job }
import ../main { play }

with scenarios, test_tabs

// Leaves job 1 drawn and job 2 open, with every text as long as it may be.
fn fill_with_long_text(operator: TestClient) {
  _ = operator.send(Server.account.rename(Edit.of("Admin", "n".repeat(100))))
  var job = cover_job("t".repeat(80))
  (job.note, job.sheet.paper) = ("o".repeat(500), "p".repeat(80))
  job.sheet.inks = List.filled_by(8, i => "{i}".repeat(40))
  piece = Piece { ..card("c".repeat(60)), inks: job.sheet.inks }
  for _ in 0..2 {
    id = operator.send(posting_job(job))
    operator.send(entering(piece, job_id: id, seen: job))
  }

  operator.send(drawing(seen: job))
}

test "no table or screen cuts off the longest text, on a phone, a tablet or a laptop" {
  set_time_limit(5m)
  width = each(390, 820, 1280)
  play(() => {
    operator = signed_in("admin")
    fill_with_long_text(operator)
    tab = operator.open_tab("/")
    tab.resize(width, 800)
    for address in ["/jobs/1", "/jobs/2", "/jobs/2/correct", "/", "/book", "/slips", "/people"] {
      tab.visit(address)
      expect not tab.overflows_horizontally(css("html, tbody td, tbody th, .badge"))

      bar = tab.bounding_box(css(".shell > header"))
      for item in tab.bounding_boxes(css(".brand, .me")) { expect item.height <= bar.height }
      me = tab.bounding_box(css(".me"))
      expect not tab.bounding_boxes(css(".shell > header nav a")).any(link => link.overlaps(me))
    }
  })
}

test "neither the plate's table nor the cutting list scrolls sideways, or cuts off a heading" {
  set_time_limit(5m)
  play(() => {
    operator = signed_in("admin")
    fill_with_long_text(operator)
    tab = operator.open_tab("/jobs/1")
    for width in [320, 390, 600, 768, 769, 820, 912, 1023, 1024, 1080, 1152, 1180, 1366] {
      tab.resize(width, 800)
      expect not tab.overflows_horizontally(css("html, .positions, .cuts, tbody td"))
      if width >= 1024 {
        expect not tab.overflows_horizontally(css(".cuts thead th, thead th *"))
      }
    }
  })
}

const long_title: PieceTitle = "Spring open studio invitation, with a map of the bindery"

// Returns the admin, who has just won with a piece of this title.
fn winner_with(title: PieceTitle) -> TestClient {
  admin = with_one_job()
  admin.send(entering(card(title)))
  admin.send(drawing())
  admin
}

test "on a phone, the sample book splits neither word of a name beside a long title" {
  set_time_limit(3m)
  play(() => {
    winner = winner_with(long_title)
    _ = winner.send(Server.account.rename(Edit.of("Admin", "Greta Lindqvist")))
    tab = winner.open_tab("/book")
    one_line = tab.bounding_box(css(".recto .stock")).height
    tab.resize(390, 800)
    expect (tab.bounding_box(css(".book li i")).height / one_line).round() <= 2.0
  })
}

// These are the places that give a name a column of its own.
test "a name of one ordinary word takes no more lines than one of a single letter" {
  set_time_limit(5m)
  short_title: PieceTitle = "Card"
  (address, selector, title) = each(
    ("/book", ".book li i", long_title),
    ("/jobs/1", "[aria-label='Positions on the plate'] tbody tr", short_title),
    ("/slips", "tbody tr", short_title),
  )
  play(() => {
    winner = winner_with(title)
    tab = winner.open_tab(address)
    var heights = List<List<F64>>()
    for name in ["I", "Lindqvist", "Papadopoulos", "Featherstonehaugh"] {
      _ = winner.send(Server.account.rename(Edit.of(winner.send(Server.account.my_name()), name)))
      tab.reload()
      heights.push([320, 390, 820, 900, 1024, 1280].map(width => {
        tab.resize(width, 800)
        tab.bounding_box(css(selector)).height
      }))

      expect heights.last() == heights.first()
    }
  })
}
