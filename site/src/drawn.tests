// Lets a test draw its gate.
import ./gate { Gate }
import ./grid { Cell }
import ./notation
import ./physics { Offset }
import ./sketch { Sketch }

// The text that a drawn gate is saved as. In the picture, # is the frame and a dot is empty.
// `order` has the pieces' letters.
pub fn drawn_code(order: Str, picture: Str) -> Text {
  picture.replace("#", "x").replace(".", "0").replace("\n", "-") + "-{order}"
}

pub fn drawn(order: Str, picture: Str) -> Gate {
  notation.read(drawn_code(order, picture)) else panic("the picture isn't a gate")
}

// The gate, and all that differ from it in one cell. A piece that loses its only cell is gone. This
// edits the gate's text, so that it shares nothing with the carving that a fix is made by.
pub fn gates_near(gate: Gate) -> List<Gate> {
  code = notation.write(gate)
  (grid, some(order)) = code.cut_last('-') else panic("a code ends with its order")
  letters = order.bytes.map(letter => "{Char(letter)}")
  var near: List<Gate> = [gate]
  for at in 0..grid.size {
    for letter in ["x", "0"] + letters {
      changed = grid[..at] + letter + grid[at + 1..]
      left = letters.filter(wood => changed.contains(wood)).join("")
      if changed != grid and notation.read("{changed}-{left}") is some(other) { near.push(other) }
    }
  }

  near
}

pub fn cells_at(places: [(Int, Int)]) -> List<Cell> { places.map(((x, y)) => Cell { x, y }) }

pub fn offset(x: Int, y: Int) -> Offset { Offset { x, y } }

// Sound in the order "cba".
pub const knot = """
  ######
  #.cc.#
  .cca..
  .baaa#
  #bbb.#
  ######
  """

// Birch gets out first if Ash steps aside.
pub const corridor = """
  ######
  #..ba.
  #....#
  #....#
  #....#
  ######
  """

// Sound in the order "bwcpo", but with 23,159 positions, which is too many for the quick search.
pub const rattle = """
  #....#..#
  #cc.bbbo#
  .c..wwbo.
  #cwww.bo#
  .cccc..o.
  #c.c...o.
  ..pppo.o#
  #pp..ooo.
  ..p....o.
  ##..#..##
  """

// Sound in the order "powbc", with 3,951 positions, which is just few enough for a fix.
pub const just_small_enough = """
  ####...##
  #p..ccc.#
  .pp..bcc.
  .p.bbbbc.
  ..owwwbb#
  ..oo.wwb.
  #oo.ww.b.
  ##...#.##
  """

// Ash is a peg, which Elm closes in.
pub const ring = """
  ######
  #eee..
  #eae..
  #eee..
  #....#
  ######
  """

// Elm is open on one side, but Ash can't get round the corner.
pub const hook = """
  ######
  #eeee.
  #ea.e.
  #.aae.
  #..ee.
  ######
  """

// Sound in the order "ae". Ash can't go straight on when it comes clear, but it can go down.
pub const dogleg = """
  ######
  #eee..
  #ee...
  #eeee.
  #eeae.
  ######
  """

// Birch slides free, and leaves a ring behind.
pub const barred = """
  #######
  #eeeb..
  #eaeb..
  #eeeb..
  #.....#
  #######
  """

// Sound in the order "bac". Ash and Cherry can close Birch in, and carry it clear of the frame.
pub const closed_pocket = """
  ##...#.#
  #..cc...
  #aacccc#
  #aaaac..
  .abccc..
  .abbbc.#
  #aa..cc.
  #......#
  """

// A ring that can't get out.
pub const pinched = """
  ######
  #eee..
  #eae.#
  #eee..
  #....#
  ######
  """

// A rough gate, which has a shortcut in the order "lwcb" that no one cell fixes.
pub const rough = """
  ###...#
  #ccbb.#
  #ccbb.#
  #wwww.#
  #llww.#
  #llw..#
  #######
  """

// Five cells from `rough`, and sound in its order.
pub const finished = """
  ###...#
  #cbbb.#
  #ccbbb#
  #wwww.#
  .llww.#
  .ll...#
  #######
  """

pub const finishing_cells = [(1, 0), (4, 1), (-1, 3), (-1, 4), (2, 4)]

// Stuck in the order "lwbap", and no other order makes it forced.
pub const sampler = """
  ########
  #ppppp.#
  #aapppl.
  #.aalll.
  #wwwwbl.
  #wwwwb.#
  #..bbbb#
  ########
  """

pub fn all_pinned_but(gate: Gate, free: [(Int, Int)]) -> Sketch {
  Sketch(gate, gate.frame.cells().filter(cell => not cells_at(free).has(cell)))
}

// The rough gate, with every cell pinned but the five that finish it.
pub fn five_free() -> Sketch { all_pinned_but(drawn("lwcb", rough), finishing_cells) }
