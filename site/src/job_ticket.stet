// The facts about a job, as they'd be written on its ticket.
import ../../share/posting { Posting }
import ../../share/reading_order { isolated }
import ./inks { InkList }

pub view JobTicket(posting: Posting) {
  (sheet, layout) = (posting.sheet, posting.sheet.layout)

  <dl class="ticket">
    <div><dt>"Paper"</dt><dd>{isolated(sheet.paper)}</dd></div>
    <div><dt>"Inks"</dt><dd><InkList inks={sheet.inks}/></dd></div>
    <div><dt>"Run"</dt><dd>{posting.run_length.with_noun("sheet", "sheets")}</dd></div>
    <div>
      <dt>"Sheet"</dt><dd>"{layout.width} × {layout.height} mm, grain {layout.grain.name}"</dd>
    </div>
    <div><dt>"Spare corner"</dt><dd>"{layout.spare.width} × {layout.spare.height} mm"</dd></div>
    <div><dt>"Bleed"</dt><dd>"{layout.bleed} mm"</dd></div>
    if posting.size_limit is some(limit) {
      <div><dt>"Size limit"</dt><dd>{limit.label()}</dd></div>
    }
  </dl>
  if not posting.note.is_blank() { <p class="note">{posting.note}</p> }
}
