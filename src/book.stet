// The sample book, which has a page for every draw.
import calls
import server/backend { User }
import ../share/posting { Posting }
import ../share/sheet { Inks }
import ./jobs { ShownDraw }
import ./state { State }

pub data Listing { key page: Int, title: Text, paper: Text, inks: Inks, winners: Int }
pub data Page { job_id: Int, posting: Posting, held: ShownDraw }

export query contents(_: User, db: State) -> List<Listing> {
  db.jobs.all_by(it => it.drawn).values().filter_map(job => {
    :drawn(held) = job.stage else return none
    some(Listing {
      page: held.number,
      title: job.posting.title,
      paper: job.posting.sheet.paper,
      inks: job.posting.sheet.inks,
      winners: held.pulls.count(pull => pull.fate() is :won(_)),
    })
  })
}

// With no number, this gives the newest page, or none if the book is empty.
export query page(user: User, db: State, number: Int?) -> Page? {
  wanted = number else db.jobs.all_by(it => it.drawn).count()
  if db.jobs.find(it => it.drawn, wanted) is some((job_id, job)) and job.stage is :drawn(held) {
    return Page { job_id, posting: job.posting, held: jobs.shown_draw(db, user, held) }
  }

  if number is not none { fail calls.not_found("The sample book has no such page.") }
  none
}
