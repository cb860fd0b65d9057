// Lets a test draw its gate.
import ./gate { Gate }
import ./notation

// In the picture, # is the frame and a dot is empty. `order` has the pieces' letters.
pub fn code_of(order: Str, picture: Str) -> Text {
  picture.replace("#", "x").replace(".", "0").replace("\n", "-") + "-{order}"
}

pub fn drawn(order: Str, picture: Str) -> Gate {
  notation.read(code_of(order, picture)) else panic("the picture isn't a gate")
}

// Sound in the order "cba".
pub const knot = """
  ######
  #.cc.#
  .cca..
  .baaa#
  #bbb.#
  ######
  """

// Birch gets out first if Ash steps aside.
pub const corridor = """
  ######
  #..ba.
  #....#
  #....#
  #....#
  ######
  """

// Sound in the order "bwcpo", but with 23,159 positions, which is too many for the quick search.
pub const rattle = """
  #....#..#
  #cc.bbbo#
  .c..wwbo.
  #cwww.bo#
  .cccc..o.
  #c.c...o.
  ..pppo.o#
  #pp..ooo.
  ..p....o.
  ##..#..##
  """
