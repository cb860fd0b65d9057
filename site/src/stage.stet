// Draws a gate: its frame, the flowers that show through its gaps, and its pieces.
import ./garden { Garden }
import ./gate { Frame, Gate, Piece }
import ./grid { Cell, Direction, bounds_of }
import ./outline
import ./physics { Offset }
import ./sliding { home }
import ./viewport

// The gate in its garden, with no pieces. Those, and anything else on the grid, are its children.
pub view Stage(gate: Gate, keep_in_view: [Cell] = [], children: view(), ...svg) {
  <svg id="stage" class="stage" viewBox={viewport.view_box(gate.frame, also: keep_in_view)} ...>
    <Garden frame={gate.frame}/>
    <g class="swinging">
      <Backing frame={gate.frame}/>
      for gap in gate.gaps() key (gap.x, gap.y) { <Flower cell={gap}/> }
      <FrameWood frame={gate.frame}/>
      children()
    </g>
  </svg>
}

// A small picture of a whole gate.
pub view Miniature(gate: Gate) {
  <svg
    class="miniature"
    viewBox="-1.1 -1.1 {gate.frame.width + 2}.2 {gate.frame.height + 2}.2"
    aria-hidden="true"
  >
    <Backing frame={gate.frame}/>
    <FrameWood frame={gate.frame}/>
    for piece in gate.pieces { <Plank piece={piece} at={home} label=""/> }
  </svg>
}

view Backing(frame: Frame) {
  <rect
    class="backing"
    x="-0.95"
    y="-0.95"
    width={F64(frame.width) + 1.9}
    height={F64(frame.height) + 1.9}
    rx="0.2"
  />
  for cell in frame.cells() if frame.is_inside(cell.x, cell.y) key (cell.x, cell.y) {
    <rect
      class="square"
      x={F64(cell.x) + 0.05}
      y={F64(cell.y) + 0.05}
      width="0.9"
      height="0.9"
      rx="0.1"
    />
  }
}

view Flower(cell: Cell) {
  <g
    class="flower"
    transform="translate({F64(cell.x) + 0.5} {F64(cell.y) + 0.5}) rotate({cell.x * 17 + cell.y * 29})"
  >
    for petal in 0..5 {
      <ellipse cy="-0.1" rx="0.055" ry="0.08" transform="rotate({petal * 72})"/>
    }
    <circle r="0.045"/>
  </g>
}

view FrameWood(frame: Frame) {
  live edge = outline.path(frame.cells().filter(cell => frame.is_solid(cell.x, cell.y)), 0.03, 0.14)

  <g class="frame">
    <path class="shadow" d={@edge}/>
    <path class="face" d={@edge}/>
    <path class="grain" d={@edge}/>
    for y in [-1, Int(frame.height)] {
      <path class="hinge" d="M-1.6 {y}m0 .36h1.1v.28h-1.1zm.4 -.14h.2v.56h-.2z"/>
    }
    for x in [-0.5, F64(frame.width) + 0.5] key x.to_fixed(1) {
      <circle class="bolt" cx={x} cy="-0.5" r="0.13"/>
      <circle class="bolt" cx={x} cy={F64(frame.height) + 0.5} r="0.13"/>
    }
    for cell in frame.openings key (cell.x, cell.y) {
      <path
        class="opening"
        d="M-.15 .08L0 -.08L.15 .08"
        transform="translate({F64(cell.x) + 0.5} {F64(cell.y) + 0.5}) rotate({Int(way_out(frame, cell)) * 90})"
      />
    }
  </g>
}

fn way_out(frame: Frame, opening: Cell) -> Direction {
  if opening.y < 0 { return :up }
  if opening.x < 0 { return :left }
  if opening.x == frame.width { :right } else { :down }
}

// The maker sees each piece's turn, and a friend only sees its wood's initial.
pub fn peg_label(piece: Piece, turn: Int, shows_order: Bool) -> Text {
  if shows_order { "{turn + 1}" } else { piece.wood.label.first_bytes(1) }
}

// A piece, moved from where it was carved. `label` goes on its brass peg.
pub view Plank(piece: Piece, at: Offset, label: Str, ...g) {
  live edge = outline.path(piece.shape.cells, 0.035, 0.14)
  live middle = outline.middle_cell(piece.shape.cells)

  <g class="plank" data-wood={piece.wood.name} style.transform="translate({at.x}px, {at.y}px)" ...>
    <path class="shadow" d={@edge}/>
    <path class="face" d={@edge}/>
    <path class="grain" d={@edge}/>
    <path class="bevel" d={outline.path(piece.shape.cells, 0.09, 0.1)}/>
    if not label.is_empty() {
      <g class="peg" transform="translate({F64(@middle.x) + 0.5} {F64(@middle.y) + 0.5})">
        <circle r="0.26"/>
        <text transform="scale(0.02)" dy="0.36em">{label}</text>
      </g>
    }
  </g>
}

// A picture of one piece by itself. Its style sheet is told its size in cells.
pub view Cutout(piece: Piece, label: Str = "") {
  live bounds = bounds_of(piece.shape.cells)

  <svg
    class="cutout"
    viewBox="{@bounds.left} {@bounds.top} {@bounds.width} {@bounds.height}"
    style.--columns={@bounds.width}
    style.--rows={@bounds.height}
    aria-hidden="true"
  >
    <Plank piece={piece} at={home} label={label}/>
  </svg>
}
