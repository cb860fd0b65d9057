// Why a piece that can't get past the horizon can't slide free. Any trail stays among the places
// that were found, and so would a straight line from its end.
part of freeing

// The place is within the horizon, and each one next to it that's in the open has been found.
spec fn is_surveyed(
  gate: Gate,
  layout: [Offset?],
  shape: Shape,
  found: [Offset],
  at: Offset,
  horizon: Int,
) -> Bool {
  at.x.abs() <= horizon and at.y.abs() <= horizon and every way: Direction {
    is_noted(gate, layout, shape, found, at.x + way.dx, at.y + way.dy)
  }
}

spec fn is_noted(
  gate: Gate,
  layout: [Offset?],
  shape: Shape,
  found: [Offset],
  x: Int,
  y: Int,
) -> Bool {
  is_among(found, x, y) or not is_in_the_open(gate, layout, shape, x, y)
}

spec fn is_among(places: [Offset], x: Int, y: Int) -> Bool {
  any at in places { at.x == x and at.y == y }
}

proof fn trail_is_found(
  gate: Gate,
  layout: [Offset?],
  shape: Shape,
  found: [Offset],
  horizon: Int,
  trail: [Offset],
  count: Int,
) {
  require every at in found { is_surveyed(gate, layout, shape, found, at, horizon) }
  require is_trail(gate, layout, shape, trail) and found.has(trail[0]) and 1 <= count <= trail.size
  claim every i in 0..count { found.has(trail[i]) }
  decreases count

  if count > 1 {
    trail_is_found(gate, layout, shape, found, horizon, trail, count - 1)
    last = trail[count - 1]
    prove every earlier in 0..count - 1 {
      if (last.x - trail[earlier].x).abs() + (last.y - trail[earlier].y).abs() == 1 {
        found.has(last)
      }
    } by {
      at = trail[earlier]
      prove is_surveyed(gate, layout, shape, found, at, horizon)
    }
  }
}

proof fn line_is_found(
  gate: Gate,
  layout: [Offset?],
  shape: Shape,
  found: [Offset],
  horizon: Int,
  from: Offset,
  way: Direction,
  cells: Int,
) {
  require every at in found { is_surveyed(gate, layout, shape, found, at, horizon) }
  require is_away(gate, layout, shape, from, way) and found.has(from) and cells >= 0
  claim is_among(found, from.x + way.dx * cells, from.y + way.dy * cells)
  decreases cells

  if cells > 0 {
    line_is_found(gate, layout, shape, found, horizon, from, way, cells - 1)
    gone = Distance { cells }
    prove is_in_the_open(
      gate,
      layout,
      shape,
      from.x + way.dx * gone.cells,
      from.y + way.dy * gone.cells,
    )
  }
}

proof fn is_penned(
  gate: Gate,
  layout: [Offset?],
  shape: Shape,
  found: [Offset],
  start: Offset,
  horizon: Int,
) {
  require every at in found { is_surveyed(gate, layout, shape, found, at, horizon) }
  require found.has(start)
  claim not slides_free(gate, layout, shape, start.x, start.y)

  prove every trail: List<Offset>, end: Offset, way: Direction {
    if is_trail(gate, layout, shape, trail) and trail[0] == start and trail.has(end) {
      not is_away(gate, layout, shape, end, way)
    }
  } by {
    trail_is_found(gate, layout, shape, found, horizon, trail, trail.size)
    if is_away(gate, layout, shape, end, way) {
      line_is_found(gate, layout, shape, found, horizon, end, way, 2 * horizon + 1)
    }
  }
}
