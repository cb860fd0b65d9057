// A slow, plain model of a gate, to compare the search with. It works on the picture itself, tries
// every group of pieces, and shares no code with the page.
pub type Outcome = forced | shortcut | stuck(freed: Int) | hooked(freed: Int)

// Each piece is the list of cells that it covers now, which is empty once it's out.
type Places = List<List<(Int, Int)>>

pub fn outcome_of(code: Str) -> Outcome {
  var rows = code.split('-').list()
  order = rows.pop() else panic("a code ends with its order")
  start = order.bytes.map(letter => cells_of(rows, letter))
  var seen = Set.of([start]), waiting: List<Places> = [start], most_freed = 0
  while waiting.pop() is some(before) {
    freed = before.count(cells => cells.is_empty())
    most_freed = max(most_freed, freed)
    for after in steps_from(rows, before) {
      if after[min(freed + 1, after.size)..].any(cells => cells.is_empty()) { return :shortcut }
      if seen.add(after) { waiting.push(after) }
    }
  }

  if most_freed < order.size { return :stuck(most_freed) }
  slid_free = most_slid_free(rows, start)
  if slid_free == order.size { :forced } else { :hooked(slid_free) }
}

fn most_slid_free(rows: [Str], start: Places) -> Int {
  var seen = Set.of([start]), waiting: List<Places> = [start], most = 0
  while most < start.size and waiting.pop() is some(before) {
    most = max(most, count_out(before))
    for (after, is_hooked) in slides_from(rows, before) {
      if not is_hooked and seen.add(after) { waiting.push(after) }
    }
  }

  most
}

fn cells_of(rows: [Str], letter: u8) -> List<(Int, Int)> {
  var cells = List<(Int, Int)>()
  for y, row in rows {
    for x, found in row.bytes {
      if found == letter { cells.push((x, y)) }
    }
  }

  cells
}

const ways = [(1, 0), (-1, 0), (0, 1), (0, -1)]

fn steps_from(rows: [Str], before: Places) -> List<Places> {
  var steps = List<Places>()
  frame = cells_of(rows, 'x')
  for group in 1..(1 << before.size) {
    steps.extend(ways.filter_map(way => moved(frame, before, group, way)))
  }

  steps.map(places => emptied_if_out(rows, places))
}

// `group` has a bit for each piece that moves.
fn moved(frame: [(Int, Int)], before: Places, group: Int, way: (Int, Int)) -> Places? {
  after = List.filled_by(before.size, piece => {
    step = (group >> piece) & 1
    before[piece].map(((x, y)) => (x + way.0 * step, y + way.1 * step))
  })

  taken = frame + after.flat_map(cells => cells)
  if Set.of(taken).size < taken.size { none } else { after }
}

fn emptied_if_out(rows: [Str], places: Places) -> Places {
  places.map(cells => if is_on_picture(rows, cells) { cells } else { [] })
}

// Whether a piece that's off the picture can't get 40 cells from its corner, past the other wood.
fn is_penned(rows: [Str], piece: List<(Int, Int)>, others: [(Int, Int)]) -> Bool {
  var seen = Set.of([piece]), waiting: Places = [piece]
  while waiting.pop() is some(cells) {
    if cells.all(((x, y)) => max(x.abs(), y.abs()) > 40) { return false }
    for way in ways {
      next = cells.map(((x, y)) => (x + way.0, y + way.1))
      if is_on_picture(rows, next) or next.any(cell => others.has(cell)) { continue }
      if seen.add(next) { waiting.push(next) }
    }
  }

  true
}

// Whether a piece could slide between this place and far away, with the others as they lie. Places
// are measured from home, and are none for a piece that's out.
pub fn is_in_the_clear(code: Str, others: [(Int, Int)?], piece: Int, place: (Int, Int)) -> Bool {
  var rows = code.split('-').list(), wood = List<(Int, Int)>()
  order = rows.pop() else panic("a code ends with its order")
  for turn, other in others {
    if other is some((dx, dy)) {
      wood.extend(cells_of(rows, order[turn]).map(((x, y)) => (x + dx, y + dy)))
    }
  }

  cells = cells_of(rows, order[piece]).map(((x, y)) => (x + place.0, y + place.1))
  not is_on_picture(rows, cells) and not is_penned(rows, cells, wood)
}

// How many slides it takes to show a gate's outcome.
pub fn fewest_slides(code: Str) -> Int {
  outcome = outcome_of(code)
  var rows = code.split('-').list()
  order = rows.pop() else panic("a code ends with its order")
  start = order.bytes.map(letter => cells_of(rows, letter))
  if outcome == :stuck(0) { return 0 }
  var seen = Set.of([start]), reached: List<Places> = [start], slides = 0
  loop {
    slides += 1
    for before in replace(edit reached, []) {
      for (after, is_hooked) in slides_from(rows, before) {
        is_allowed = not is_hooked or outcome is :shortcut | :stuck(_)
        is_shown = match outcome {
          :shortcut =>
            after[min(count_out(before) + 1, after.size)..].any(cells => cells.is_empty())
          :forced => is_allowed and count_out(after) == order.size
          :hooked(freed) => count_out(after) > freed
          :stuck(freed) => count_out(after) == freed
        }

        if is_shown { return slides }
        if is_allowed and seen.add(after) { reached.push(after) }
      }
    }
  }
}

fn count_out(places: Places) -> Int { places.count(cells => cells.is_empty()) }

// A slide moves one piece any distance, with the fewest others, and ends if a piece comes out.
// This gives where each ends, and whether that piece is still hooked there.
fn slides_from(rows: [Str], before: Places) -> List<(Places, Bool)> {
  var ends = List<(Places, Bool)>()
  frame = cells_of(rows, 'x')
  for piece, cells in before {
    if cells.is_empty() { continue }

    // A group comes before any that includes it, so the first that can move is the smallest.
    groups =
      List.filled_by(1 << before.size, group => group).filter(group => ((group >> piece) & 1) == 1)
    for way in ways {
      var now = copy before
      while count_out(now) == count_out(before) {
        slid = groups.filter_map(group => moved(frame, now, group, way)).first() else break
        now = emptied_if_out(rows, slid)
        clear = slid.filter(shape => not shape.is_empty() and not is_on_picture(rows, shape))
        ends.push((now, clear.any(shape => is_penned(rows, shape, now.flat_map(wood => wood)))))
      }
    }
  }

  ends
}

fn is_on_picture(rows: [Str], cells: [(Int, Int)]) -> Bool {
  cells.any(((x, y)) => 0 <= y < rows.size and 0 <= x < rows[0].size)
}
