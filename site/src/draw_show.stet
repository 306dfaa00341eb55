// Shows a draw one pull at a time. The server has already decided all of it, so closing the page
// partway changes nothing.
import icons { Icon }
import extra/zoomable { Zoomable }
import ../../share/posting { Posting }
import ../../share/reading_order { isolated }
import ../../src/jobs { ShownDraw, ShownPull }
import ./cutting_list { CuttingList }
import ./fate_badge { FateBadge }
import ./job_ticket { JobTicket }
import ./my_luck { SlipFan }
import ./plate_table { PlateTable }
import ./sheet_drawing { PrintedPiece, SheetDrawing, Vacancy }

const pause = 2s

pub view DrawShow(posting: Posting, held: ShownDraw, plays_at_once: Bool) {
  var revealed = if plays_at_once { 0 } else { held.pulls.size }
  live is_playing = @revealed < held.pulls.size
  live so_far: List<ShownPull> = held.pulls[..@revealed]

  task pull_next {
    run while @is_playing
    restart on @revealed

    await sleep(pause)
    @revealed += 1
  }

  <div class="bench">
    <figure class="press-bed stage">
      <p class="caller" role="status">
        if @is_playing { {announcement(@so_far)} } else { {summary(held.pulls)} }
      </p>
      <Zoomable label="The press sheet"><DrawnSheet posting={posting} pulls={@so_far}/></Zoomable>
    </figure>
    <div class="stack">
      if @so_far.first_where(pull => pull.is_mine) is some(mine) {
        <MyResult pull={mine} copies={posting.run_length}/>
      }
      <div class="row">
        <h2>"Out of the hat"</h2>
        <button
          class="small end"
          on.click={@revealed = if @is_playing { held.pulls.size } else { 0 }}
        >
          if @is_playing {
            <Icon name={icons.skip_forward}/>"Skip to the end"
          } else {
            <Icon name={icons.play}/>"Watch the draw"
          }
        </button>
      </div>
      <ol class="pulls">
        for turn, pull in @so_far key turn { <PulledSlip pull={pull} number={turn + 1}/> }
      </ol>
      if @is_playing {
        <Hat slips={held.pulls[@revealed..].sum(pull => pull.slips)}/>
      }
    </div>
  </div>
  <JobTicket posting={posting}/>
  if not @is_playing {
    <PlateTable pulls={held.pulls} layout={posting.sheet.layout}/>
    <CuttingList posting={posting} pulls={held.pulls}/>
  }
}

// The sheet, with the winners among these pulls in their places.
pub view DrawnSheet(posting: Posting, pulls: [ShownPull]) {
  layout = posting.sheet.layout

  <SheetDrawing sheet={posting.sheet} title={posting.title}>
    if pulls.is_empty() { <Vacancy spare={layout.spare}/> }
    for turn, pull in pulls key turn {
      :won(spot) = pull.fate else continue
      <PrintedPiece
        piece={pull.piece}
        spot={spot}
        bleed={layout.bleed}
        number={turn + 1}
        data-tip="{isolated(pull.piece.title)}, by {isolated(pull.member)}"
      />
    }
  </SheetDrawing>
}

fn announcement(so_far: [ShownPull]) -> Text {
  pull = so_far.last() else return "The hat is being shaken…"
  news = match pull.fate {
    :won(_) => "lands on the sheet"
    :no_room => "no longer fits"
    :no_clean_cut => "can't be cut out"
  }

  "{isolated(pull.piece.title)}, by {isolated(pull.member)}, {news}."
}

fn summary(pulls: [ShownPull]) -> Text {
  winners = pulls.count(pull => pull.fate is :won(_))
  "{winners} of {pulls.size.with_noun("piece", "pieces")} found room on the sheet."
}

view PulledSlip(pull: ShownPull, number: Int) {
  <li class.skipped={pull.fate is not :won(_)} class.mine={pull.is_mine}>
    <span class="turn">"{number}"</span>
    <div>
      <strong>{isolated(pull.piece.title)}</strong>
      <small>
        "{isolated(pull.member)} · {pull.piece.width} × {pull.piece.height} · {pull.slips.with_noun("slip", "slips")}"
      </small>
    </div>
    <FateBadge fate={pull.fate} mentions_turning={true}/>
  </li>
}

view Hat(slips: Int) {
  <p class="hat">
    <SlipFan count={slips}/>
    "{slips.with_noun("slip", "slips")} still in the hat"
  </p>
}

view MyResult(pull: ShownPull, copies: Int) {
  match pull.fate {
    :won(_) => <p class="alert success">
      "You won {copies.with_noun("copy", "copies")} of {isolated(pull.piece.title)}."
    </p>
    :no_room => <p class="alert">"There was no room for yours, which earned you an extra slip."</p>
    :no_clean_cut => <p class="alert">
      "There was a gap for yours, but the guillotine couldn't have cut it out. That earned you an extra slip."
    </p>
  }
}
