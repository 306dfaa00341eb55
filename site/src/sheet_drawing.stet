// A press sheet drawn to scale. One unit of the drawing is a millimeter.
import ../../share/geometry { Rect }
import ../../share/piece { Piece, Spot }
import ../../share/sheet { Ink, Layout, Shade, Sheet }
import ./inks { color_of, lettering_on }
import ./lettering { Lettering }

// `children` are the pieces that lie on it.
pub view SheetDrawing(sheet: Sheet, title: Str, children: view()) {
  live layout = sheet.layout

  <svg
    class="sheet shade-{sheet.shade.name}"
    viewBox="0 0 {@layout.width} {@layout.height}"
    role="img"
    aria-label="The press sheet for {title}"
  >
    <rect class="paper" width={@layout.width} height={@layout.height}/>
    <GrainLines layout={@layout}/>
    <Cover box={@layout.cover} title={title} inks={sheet.inks}/>
    <Area class="spare" box={@layout.spare}/>
    children()
  </svg>
}

pub view Area(box: Rect, inset: Int = 0, ...rect) {
  <rect
    x={box.left + inset}
    y={box.top + inset}
    width={box.width - 2 * inset}
    height={box.height - 2 * inset}
    ...
  />
}

view GrainLines(layout: Layout) {
  <g class="grain">
    for step in 1..50 {
      if layout.grain is :down {
        x = F64(layout.width * step) / 50.0
        <line x1={x} x2={x} y1="0" y2={layout.height}/>
      } else {
        y = F64(layout.height * step) / 50.0
        <line x1="0" x2={layout.width} y1={y} y2={y}/>
      }
    }
  </g>
}

// A stand-in for the real artwork, with a back, a spine and a front.
view Cover(box: Rect, title: Str, inks: [Ink]) {
  (width, height) = (F64(box.width), F64(box.height))
  (ground, accent) = (inks.first() else "", inks.get(1) else inks.first() else "")
  radius = min(width * 0.11, height * 0.25)

  <Area class="cover" box={box} fill={color_of(ground)}/>
  <g transform="translate({box.left} {box.top})">
    <rect x={width * 0.47} width={width * 0.06} height={height} fill={color_of(accent)}/>
    <circle cx={width * 0.235} cy={height / 2.0} r={radius * 0.8} fill={color_of(accent)}/>
    <g class="rule" stroke={lettering_on(ground)}>
      <circle cx={width * 0.235} cy={height / 2.0} r={radius}/>
      <rect x={width * 0.565} y={height * 0.05} width={width * 0.4} height={height * 0.9}/>
    </g>
    <g transform="translate({width * 0.765} {height * 0.45})">
      <Lettering
        text={title}
        width={width * 0.36}
        height={height * 0.6}
        largest={width / 13.0}
        color={lettering_on(ground)}
      />
    </g>
  </g>
}

// Words across a box, which run up it if it's much taller than it is wide.
view Caption(box: Rect, text: Str, color: Literal, margin: Int = 0, largest: F64 = 16.0) {
  is_tall = box.height * 2 > box.width * 3
  (along, across) = if is_tall { (box.height, box.width) } else { (box.width, box.height) }
  (x, y) = (F64(box.left + box.right()) / 2.0, F64(box.top + box.bottom()) / 2.0)

  <g transform="translate({x} {y}) rotate({if is_tall { -90 } else { 0 }})">
    <Lettering
      text={text}
      width={F64(along - 2 * margin) * 0.74}
      height={F64(across - 2 * margin) * 0.6}
      largest={largest}
      color={color}
    />
  </g>
}

// Says how large the spare corner is, while nothing lies in it.
pub view Vacancy(spare: Rect) {
  <Caption
    box={spare}
    text="{spare.width} × {spare.height} mm to spare"
    color="#4a3f33"
    largest={22.0}
  />
}

// The pale edge is the bleed, and the solid part is what's left after trimming.
pub view PrintedPiece(piece: Piece, spot: Spot, bleed: Int, number: Int? = none, ...g) {
  (box, ground) = (spot.box, piece.inks[0])
  border = if piece.inks.get(1) is some(second) { color_of(second) } else { lettering_on(ground) }
  radius = min(9.0, F64(min(piece.width, piece.height)) / 4.0)

  <g class="piece" ...>
    <Area class="bleed" box={box} fill={color_of(ground)}/>
    <Area class="trim" box={box} inset={bleed} fill={color_of(ground)}/>
    <Area class="rule" box={box} inset={bleed + 3} stroke={border}/>
    <Caption box={box} text={piece.title} color={lettering_on(ground)} margin={bleed}/>
    if number is some(turn) {
      <g class="tag" transform="translate({F64(box.left) + radius} {F64(box.top) + radius})">
        <circle r={radius}/>
        <text font-size={radius * 1.2}>"{turn}"</text>
      </g>
    }
  </g>
}
