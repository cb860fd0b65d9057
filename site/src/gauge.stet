// Measures how far a draft is from being forced, many times as fast as the search gives a verdict.
// Nothing here is proved, so what it passes still has to become an Offer.
//
// Once a piece is out, the rest can always be slid home again. So each turn is tried by itself,
// from the assembled gate without the pieces that have gone, even if those could never get out.
import ./draft { Draft, empty, max_pieces, solid }
import ./grid { max_side }

// A place is y * span + x, which leaves room for a piece to be slid past all the rest.
const span = 64
const area = span * span
const middle = area / 2 + span / 2
const steps = [-span, 1, span, -1]

// A piece can run into any piece or the frame, which is every fill up to `solid`.
const obstacle_count = max_pieces + 1

// What each fault adds to a grade. A piece that's trapped adds more, the less of it can poke out.
const early_cost = 10
const loose_cost = 10
const hooked_cost = 10
const trapped_cost = 10
const buried_cost = 10

// If `faults` is 0, the draft is forced in this order.
pub data Grade { faults: Int, order: List<Int>, positions: Int }

// What the pieces can do in one turn. `clear` and `free` have a bit for each that can come clear of
// the frame, and that can then slide free.
data Turn {
  clear: Int = 0,
  free: Int = 0,
  // The fewest cells that each piece has had within the frame's outer edge.
  least_held: List<Int>,
}

pub type Gauge {
  may_reorder: Bool,
  piece_count: Int,
  // The place of each cell, and what the tables below take it to hold.
  spots: List<Int>,
  fills: List<Int>,
  // The cells that a piece shares with another or the frame, by how their places differ.
  shared: List<u8> = List.filled(max_pieces * obstacle_count * area, u8(0)),
  // The cells that a piece has within the frame's outer edge, by its place.
  held: List<u8> = List.filled(max_pieces * area, u8(0)),
  layouts: Layouts = Layouts {},
  // This counts the work that's been done, in steps that each take about as long.
  pub readonly effort: Int = 0,
}

// It can then grade any draft of this size, with this many pieces.
pub fn Gauge.new(draft: Draft, piece_count: Int, may_reorder: Bool) -> Gauge {
  size = draft.fills.size
  spots = List.filled_by(size, at => at / draft.row_size * span + at % draft.row_size)
  Gauge { may_reorder, piece_count, spots, fills: List.filled(size, empty) }
}

// Returns none as soon as it finds more faults than `worst`. A turn is given up once it has more
// positions than `limit`, and that counts as a fault.
pub fn Gauge.grade(edit self, draft: Draft, worst: Int, limit: Int) -> Grade? {
  require limit <= slot_count / 2

  for at, fill in draft.fills {
    if fill == @fills[at] { continue }
    @tally(at, -1)
    @fills[at] = fill
    @tally(at, 1)
  }

  // The empty frame is a position too.
  var grade = Grade { faults: 0, order: [], positions: 1 }
  var left = List.filled_by(@piece_count, piece => piece)
  while not left.is_empty() {
    turn = try @try_turn(left, worst - grade.faults, limit)
    var due = 0
    if @may_reorder {
      for i in 1..left.size {
        if @faults_in(turn, left, i) < @faults_in(turn, left, due) { due = i }
      }
    }

    grade.faults += @faults_in(turn, left, due)
    if @layouts.size > limit { grade.faults += loose_cost }
    if grade.faults > worst { return none }
    grade.positions += @layouts.size
    grade.order.push(left.remove(due))
  }

  grade
}

// Adds a cell to the tables, or takes it out of them.
fn Gauge.tally(edit self, at: Int, change: Int) {
  fill = @fills[at]
  if fill == empty { return }
  @effort += @fills.size
  for other_at, other in @fills {
    gap = @spots[other_at] - @spots[at]
    if fill != solid { add(edit @held, fill * area + middle + gap, change) }
    if other == empty or other == fill { continue }
    if fill != solid { add(edit @shared, pair(fill, other) + gap, change) }
    if other != solid { add(edit @shared, pair(other, fill) - gap, change) }
  }
}

fn add(edit counts: [u8], at: Int, change: Int) { counts[at] = u8(Int(counts[at]) + change) }

fn pair(piece: Int, other: Int) -> Int { (piece * obstacle_count + other) * area + middle }

fn Gauge.held_at(self, piece: Int, place: Int) -> Int { @held[piece * area + middle + place] }

// What's wrong with a turn, if it's meant for the piece at `due` among those that are left.
fn Gauge.faults_in(self, turn: Turn, left: [Int], due: Int) -> Int {
  bit = 1 << due
  early = (turn.clear & ~bit).count_ones() * early_cost
  if (turn.free & bit) != 0 { return early }
  if (turn.clear & bit) != 0 { return early + hooked_cost }
  early + trapped_cost + buried_cost * turn.least_held[due] / @held_at(left[due], 0)
}

// Makes every push of these pieces, and notes which of them can get out.
fn Gauge.try_turn(edit self, left: [Int], worst: Int, limit: Int) -> Turn? {
  count = left.size
  var turn = Turn { least_held: left.map(piece => @held_at(piece, 0)) }
  var after = List.filled(count, 0), blockers = List.filled(count, 0), next = 0
  @layouts.start(after)
  while next < @layouts.size <= limit {
    @effort += 4 * count * (count + 3)
    for step in steps {
      for i in 0..count { blockers[i] = @blockers_of(left, next, i, step) }
      for pushed in 0..count {
        group = moving_group(blockers, pushed)
        if group == 0 { continue }
        var clear = 0
        for i in 0..count {
          after[i] = @layouts.place(next, i) + ((group >> i) & 1) * step
          held = @held_at(left[i], after[i])
          if held < turn.least_held[i] { turn.least_held[i] = held }
          if held == 0 { clear |= 1 << i }
        }

        @effort += 4 * count
        if clear == 0 {
          @layouts.add(after)
          continue
        }

        turn.clear |= clear
        early = if @may_reorder {
          turn.clear.count_ones() - 1
        } else {
          (turn.clear >> 1).count_ones()
        }

        if early * early_cost > worst { return none }
        first = clear.trailing_zeros()
        if (turn.free & (1 << first)) == 0 and @slides_free(left, after, first) {
          turn.free |= 1 << first
        }
      }
    }

    next += 1
  }

  turn
}

// Has a bit for each piece that this one would run into, or is -1 if it would run into the frame.
fn Gauge.blockers_of(self, left: [Int], layout: Int, mover: Int, step: Int) -> Int {
  (piece, place) = (left[mover], @layouts.place(layout, mover) + step)
  if @shared[pair(piece, solid) + place] != 0 { return -1 }
  var blockers = 0
  for i, other in left {
    if @shared[pair(piece, other) + place - @layouts.place(layout, i)] != 0 { blockers |= 1 << i }
  }

  blockers
}

// Has a bit for the pushed piece and each that it shoves, or is 0 if the frame stops any of them.
fn moving_group(blockers: [Int], pushed: Int) -> Int {
  var group = 1 << pushed, checked = 0
  while checked != group {
    mover = (group & ~checked).trailing_zeros()
    if blockers[mover] < 0 { return 0 }
    group |= blockers[mover]
    checked |= 1 << mover
  }

  group
}

// Whether a piece that has come clear can get past all that sticks out of the frame.
fn Gauge.slides_free(edit self, left: [Int], places: [Int], mover: Int) -> Bool {
  piece = left[mover]
  var found = Set.of([places[mover]]), waiting: List<Int> = [places[mover]]
  while waiting.pop() is some(place) {
    @effort += 40
    (x, y) = ((middle + place) % span - span / 2, (middle + place) / span - span / 2)
    if max(x.abs(), y.abs()) > 2 * max_side { return true }
    for step in steps {
      next = place + step
      is_blocked = @held_at(piece, next) != 0
        or left.size.any_below(i => @shared[pair(piece, left[i]) + next - places[i]] != 0)
      if not is_blocked and found.add(next) { waiting.push(next) }
    }
  }

  false
}

const slot_count = 1 << 16

// A set of layouts in the order found. Its memory is used again by each of millions of turns.
type Layouts {
  size: Int = 0,
  piece_count: Int = 0,
  places: List<Int> = [],
  // Layouts are numbered on from those of earlier turns, so a slot that's below `first` is vacant.
  first: Int = 1,
  slots: List<Int> = List.filled(slot_count, 0),
}

fn Layouts.start(edit self, layout: [Int]) {
  @first += @size
  (@size, @piece_count) = (0, layout.size)
  @add(layout)
}

fn Layouts.place(self, layout: Int, piece: Int) -> Int { @places[layout * @piece_count + piece] }

fn Layouts.add(edit self, layout: [Int]) {
  var slot = 0
  for place in layout { slot = ((slot + middle + place) * 1237) & (slot_count - 1) }
  while @slots[slot] >= @first {
    known = @slots[slot] - @first
    if layout.size.all_below(i => @place(known, i) == layout[i]) { return }
    slot = (slot + 1) & (slot_count - 1)
  }

  @slots[slot] = @first + @size
  from = @size * @piece_count
  if @places.size < from + layout.size { @places.grow_by(from + layout.size, 0) }
  for i, place in layout { @places[from + i] = place }
  @size += 1
}
