// A slow, plain model of a gate, to compare the search with. It works on the picture itself, tries
// every group of pieces, and shares no code with the page.
pub type Outcome = forced | shortcut | stuck(freed: Int)

// Each piece is the list of cells that it covers now, which is empty once it's out.
type Places = List<List<(Int, Int)>>

pub fn outcome_of(code: Str) -> Outcome {
  var rows = code.split('-').list()
  order = rows.pop() else panic("a code ends with its order")
  start = order.bytes.map(letter => cells_of(rows, letter))
  var seen = Set.of([start]), waiting: List<Places> = [start], most_freed = 0
  while waiting.pop() is some(before) {
    freed = before.count(cells => cells.is_empty())
    most_freed = max(most_freed, freed)
    for after in steps_from(rows, before) {
      if after[min(freed + 1, after.size)..].any(cells => cells.is_empty()) { return :shortcut }
      if seen.add(after) { waiting.push(after) }
    }
  }

  if most_freed == order.size { :forced } else { :stuck(most_freed) }
}

fn cells_of(rows: [Str], letter: u8) -> List<(Int, Int)> {
  var cells = List<(Int, Int)>()
  for y, row in rows {
    for x, found in row.bytes {
      if found == letter { cells.push((x, y)) }
    }
  }

  cells
}

const ways = [(1, 0), (-1, 0), (0, 1), (0, -1)]

fn steps_from(rows: [Str], before: Places) -> List<Places> {
  var steps = List<Places>()
  frame = cells_of(rows, 'x')
  for group in 1..(1 << before.size) {
    steps.extend(ways.filter_map(way => moved(rows, frame, before, group, way)))
  }

  steps
}

// `group` has a bit for each piece that moves.
fn moved(rows: [Str], frame: [(Int, Int)], before: Places, group: Int, way: (Int, Int)) -> Places? {
  after = List.filled_by(before.size, piece => {
    step = (group >> piece) & 1
    before[piece].map(((x, y)) => (x + way.0 * step, y + way.1 * step))
  })

  taken = frame + after.flat_map(cells => cells)
  if Set.of(taken).size < taken.size { return none }
  after.map(cells => if is_on_picture(rows, cells) { cells } else { [] })
}

// How many slides it takes to show a gate's outcome.
pub fn fewest_slides(code: Str) -> Int {
  outcome = outcome_of(code)
  var rows = code.split('-').list()
  order = rows.pop() else panic("a code ends with its order")
  start = order.bytes.map(letter => cells_of(rows, letter))
  if outcome == :stuck(0) { return 0 }
  var seen = Set.of([start]), reached: List<Places> = [start], slides = 0
  loop {
    slides += 1
    for before in replace(edit reached, []) {
      for after in slides_from(rows, before) {
        is_shown = match outcome {
          :shortcut =>
            after[min(count_out(before) + 1, after.size)..].any(cells => cells.is_empty())
          :forced => count_out(after) == order.size
          :stuck(freed) => count_out(after) == freed
        }

        if is_shown { return slides }
        if seen.add(after) { reached.push(after) }
      }
    }
  }
}

fn count_out(places: Places) -> Int { places.count(cells => cells.is_empty()) }

// A slide moves one piece any distance, with the fewest others, and ends if a piece comes out.
fn slides_from(rows: [Str], before: Places) -> List<Places> {
  var ends = List<Places>()
  frame = cells_of(rows, 'x')
  for piece, cells in before {
    if cells.is_empty() { continue }

    // A group comes before any that includes it, so the first that can move is the smallest.
    groups =
      List.filled_by(1 << before.size, group => group).filter(group => ((group >> piece) & 1) == 1)
    for way in ways {
      var now = copy before
      while count_out(now) == count_out(before) {
        now = groups.filter_map(group => moved(rows, frame, now, group, way)).first() else break
        ends.push(now)
      }
    }
  }

  ends
}

fn is_on_picture(rows: [Str], cells: [(Int, Int)]) -> Bool {
  cells.any(((x, y)) => 0 <= y < rows.size and 0 <= x < rows[0].size)
}
