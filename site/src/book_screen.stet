// The sample book. Each past sheet is mounted on a page, facing the list of what was printed on it.
import fields
import icons { Icon }
import locale
import extra/data_table { DataTable }
import ../../share/reading_order { isolated, listed }
import ../../src/book { Listing, Page }
import ./draw_show { DrawnSheet }
import ./inks { InkList }
import ./layout { Shell }

view NewestPage() at "/book" in Shell {
  live page = await Server.book.page(none)
  live contents = await Server.book.contents()

  <Book page={@page} contents={@contents}/>
}

view NumberedPage(number: Int) at "/book/{number}" in Shell {
  live page = await Server.book.page(number)
  live contents = await Server.book.contents()

  <Book page={@page} contents={@contents}/>
}

view Book(page: Page?, contents: [Listing]) {
  <title>"The sample book"</title>
  <header>
    <h1>"The sample book"</h1>
    if page?.held.number is some(number) {
      <nav class="row" aria-label="Pages">
        if number > 1 {
          <a class="button" href="/book/{number - 1}"><Icon name={icons.arrow_left}/>"Earlier"</a>
        }
        <span class="muted">"Page {number} of {contents.size}"</span>
        if number < contents.size {
          <a class="button" href="/book/{number + 1}">"Later"<Icon name={icons.arrow_right}/></a>
        }
      </nav>
    }
  </header>
  if page is some(open) {
    <article class="book light"><Specimen page={open}/><Colophon page={open}/></article>
    <Contents contents={contents}/>
  } else {
    <p class="empty">
      "The book is still blank. Its first page is pasted in after the first draw."
    </p>
  }
}

view Specimen(page: Page) {
  posting = page.posting

  <div class="leaf verso">
    <div class="mount"><DrawnSheet posting={posting} pulls={page.held.pulls}/></div>
    <p class="stock">
      "{posting.run_length.with_noun("sheet", "sheets")} of {isolated(posting.sheet.paper)}"
    </p>
    <InkList inks={posting.sheet.inks}/>
  </div>
}

view Colophon(page: Page) {
  skipped = page.held.pulls.filter(pull => pull.fate is not :won(_)).map(pull => pull.member)

  <div class="leaf recto">
    <p class="dateline">"Drawn {locale.moment_date(page.held.held_at, style: :long)}"</p>
    <h2>{isolated(page.posting.title)}</h2>
    <p class="stock">"and, in its spare corner,"</p>
    <ol>
      for turn, pull in page.held.pulls key turn {
        if pull.fate is :won(_) {
          <li>
            <span>"{turn + 1}. {isolated(pull.piece.title)}"</span>
            <span class="leader"></span>
            <i>{isolated(pull.member)}</i>
          </li>
        }
      }
    </ol>
    if not skipped.is_empty() {
      <p class="skipped">"An extra slip went to {listed(skipped)}."</p>
    }
    <p class="folio">
      <a href="/jobs/{page.job_id}?replay=true">"Watch this draw"</a>
      <span>"{page.held.number}"</span>
    </p>
  </div>
}

data ContentsRow { title: Text, paper: Text, inks: Text, winners: Int, page: Int }

ContentsRow is fields.Fields

fn contents_row(listing: Listing) -> ContentsRow {
  ContentsRow {
    title: isolated(listing.title),
    paper: isolated(listing.paper),
    inks: listed(listing.inks),
    winners: listing.winners,
    page: listing.page,
  }
}

view Contents(contents: [Listing]) {
  live columns = [
    data_table.column("title", "Cover", cell_class: "wrap"),
    data_table.column("paper", "Paper", cell_class: "wrap"),
    data_table.column("inks", "Inks", cell_class: "wrap"),
    data_table.column("winners", "Winners", numeric: true),
    data_table.column("page", "Page", numeric: true),
  ]
  live table = data_table.table(contents.map(contents_row), row => "{row.page}", @columns)

  <section>
    <h2>"Contents"</h2>
    <DataTable table={@table} label="Contents">
      view cell(row, field) {
        match field {
          "title" => <a class="row-link" href="/book/{row.page}">{row.title}</a>
          else => "{@table.cell_text(row, field)}"
        }
      }
    </DataTable>
  </section>
}
