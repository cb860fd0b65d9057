// A slow, plain model of a gate, to compare the search with. It works on the picture itself, tries
// every group of pieces, and shares no code with the page.
pub type Outcome = forced | shortcut | stuck(freed: Int)

// Each piece is the list of cells that it covers now, which is empty once it's out.
type Places = List<List<(Int, Int)>>

pub fn outcome_of(code: Str) -> Outcome {
  var rows = code.split('-').list()
  order = rows.pop() else panic("a code ends with its order")
  start = order.bytes.map(letter => cells_of(rows, letter))
  var seen = Set.of([start]), waiting: List<Places> = [start], most_freed = 0
  while waiting.pop() is some(before) {
    freed = before.count(cells => cells.is_empty())
    most_freed = max(most_freed, freed)
    for after in steps_from(rows, before) {
      if after[min(freed + 1, after.size)..].any(cells => cells.is_empty()) { return :shortcut }
      if seen.add(after) { waiting.push(after) }
    }
  }

  if most_freed == order.size { :forced } else { :stuck(most_freed) }
}

fn cells_of(rows: [Str], letter: u8) -> List<(Int, Int)> {
  var cells = List<(Int, Int)>()
  for y, row in rows {
    for x, found in row.bytes {
      if found == letter { cells.push((x, y)) }
    }
  }

  cells
}

fn steps_from(rows: [Str], before: Places) -> List<Places> {
  var steps = List<Places>()
  frame = cells_of(rows, 'x')
  for group in 1..(1 << before.size) {
    for (dx, dy) in [(1, 0), (-1, 0), (0, 1), (0, -1)] {
      after = List.filled_by(before.size, piece => {
        step = (group >> piece) & 1
        before[piece].map(((x, y)) => (x + dx * step, y + dy * step))
      })

      taken = frame + after.flat_map(cells => cells)
      if Set.of(taken).size < taken.size { continue }
      steps.push(after.map(cells => if is_on_picture(rows, cells) { cells } else { [] }))
    }
  }

  steps
}

fn is_on_picture(rows: [Str], cells: [(Int, Int)]) -> Bool {
  cells.any(((x, y)) => 0 <= y < rows.size and 0 <= x < rows[0].size)
}
