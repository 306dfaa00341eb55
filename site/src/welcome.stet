// What a visitor sees: the way to sign in, beside a sheet that shows what the app is for.
import ../../share/geometry { Rect }
import ../../share/piece { Piece, PieceTitle, Side, Spot }
import ../../share/sheet { Ink, Layout, Sheet }
import ./sheet_drawing { PrintedPiece, SheetDrawing }
import ./sign_in { SignInForm }

const specimen = Sheet {
  paper: "Cream",
  shade: :cream,
  inks: ["Teal", "Warm Red"],
  layout: Layout {
    width: 520,
    height: 360,
    grain: :down,
    bleed: 3,
    cover: Rect { left: 15, top: 15, width: 320, height: 330 },
    spare: Rect { left: 345, top: 15, width: 160, height: 330 },
  },
}

pub view Welcome() {
  <main class="flow welcome">
    <div class="bench">
      <figure class="press-bed">
        <SheetDrawing sheet={specimen} title="Somebody's next book">
          <Example
            title="Your bookmark"
            ink="Warm Red"
            left={345}
            top={15}
            width={50}
            height={180}
          />
          <Example title="Her postcard" ink="Teal" left={401} top={15} width={98} height={140}/>
          <Example title="His card" ink="Warm Red" left={401} top={161} width={85} height={55}/>
          <Example
            title="Their invitation"
            ink="Teal"
            left={345}
            top={222}
            width={148}
            height={105}
          />
        </SheetDrawing>
      </figure>
      <SignInForm/>
    </div>
  </main>
}

view Example(title: PieceTitle, ink: Ink, left: Int, top: Int, width: Side, height: Side) {
  bleed = specimen.layout.bleed
  piece = Piece { title, width, height, inks: [ink], may_turn: false }
  box = Rect { left, top, width: width + 2 * bleed, height: height + 2 * bleed }

  <PrintedPiece piece={piece} spot={Spot { box, is_turned: false }} bleed={bleed}/>
}
