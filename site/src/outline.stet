// Traces the edge of some cells as an SVG path, in which a cell is one unit wide.
import ./grid { Cell, Direction, bounds_of }

// One side of a cell, which has no cell beyond it.
data Edge { cell: Cell, side: Direction }

// A point of the grid where the outline turns, from running along one side to running along
// another.
data Corner { x: Int, y: Int, from: Direction, to: Direction }

// The path lies `inset` within the true edge, and its corners are rounded by `radius`.
pub fn path(cells: [Cell], inset: F64, radius: F64) -> Text {
  var text = ""
  for corners in loops(cells) {
    for i, corner in corners {
      text.add(if i == 0 { "M" } else { "L" })
      text.add(rounded(corner, inset, radius))
    }

    text.add("Z")
  }

  text
}

// There's a loop for the outside of each part, and one for each hole.
fn loops(cells: [Cell]) -> List<List<Corner>> {
  filled = Set.of(cells)
  var walked = Set<Edge>(), found = List<List<Corner>>()
  for cell in cells {
    // Every loop has a top edge somewhere.
    var edge = Edge { cell, side: :up }, corners = List<Corner>()
    if filled.has(cell.next(:up)) { continue }
    while walked.add(edge) {
      following = edge_after(filled, edge)
      if following.side != edge.side { corners.push(corner_between(edge, following)) }
      edge = following
    }

    if corners.size > 0 { found.push(corners) }
  }

  found
}

// Walks clockwise, with the wood on its right.
fn edge_after(filled: Set<Cell>, edge: Edge) -> Edge {
  heading = edge.side.clockwise()
  ahead = edge.cell.next(heading)
  if not filled.has(ahead) { return Edge { cell: edge.cell, side: heading } }
  around = ahead.next(edge.side)
  if filled.has(around) {
    Edge { cell: around, side: heading.opposite() }
  } else {
    Edge { cell: ahead, side: edge.side }
  }
}

fn corner_between(edge: Edge, following: Edge) -> Corner {
  heading = edge.side.clockwise()
  Corner {
    x: edge.cell.x + (1 + edge.side.dx + heading.dx) / 2,
    y: edge.cell.y + (1 + edge.side.dy + heading.dy) / 2,
    from: edge.side,
    to: following.side,
  }
}

fn rounded(corner: Corner, inset: F64, radius: F64) -> Text {
  x = F64(corner.x) - inset * F64(corner.from.dx + corner.to.dx)
  y = F64(corner.y) - inset * F64(corner.from.dy + corner.to.dy)
  (arriving, leaving) = (corner.from.clockwise(), corner.to.clockwise())
  start = point(x - radius * F64(arriving.dx), y - radius * F64(arriving.dy))
  end = point(x + radius * F64(leaving.dx), y + radius * F64(leaving.dy))
  "{start}Q{point(x, y)} {end}"
}

fn point(x: F64, y: F64) -> Text { "{x.to_fixed(2)},{y.to_fixed(2)}" }

// The cell that's nearest the middle of a shape, which is where its label goes.
pub fn middle_cell(cells: [Cell]) -> Cell {
  require cells.size > 0

  bounds = bounds_of(cells)
  (twice_x, twice_y) = (2 * bounds.left + bounds.width - 1, 2 * bounds.top + bounds.height - 1)
  cells.min_by(cell => (2 * cell.x - twice_x).pow(2) + (2 * cell.y - twice_y).pow(2))
    else panic("there are cells")
}
