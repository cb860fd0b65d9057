// Puts what the search found into words.
import ./gate { Gate, Wood }
import ./grid { Cell }
import ./offer { Offer }
import ./replay { Replay, Slide }
import ./search { Finding, queue_jumper }
import ./sliding { count_out }

// The piece that left early, and the one whose turn it was.
pub data Upset { early: Wood, due: Wood, due_turn: Int, is_tie: Bool }

pub fn upset_in(shortcut: Replay) -> Upset {
  (before, after) = (shortcut.layouts[shortcut.pushes.size - 1], shortcut.end())
  early = queue_jumper(before, after) else panic("a shortcut ends out of turn")
  due_turn = count_out(before)
  pieces = shortcut.gate.pieces
  Upset {
    early: pieces[early].wood,
    due: pieces[due_turn].wood,
    due_turn,
    is_tie: after[due_turn] is none,
  }
}

pub fn headline(finding: Finding) -> Str {
  match finding.verdict {
    :forced(_) => "The order is forced"
    :hooked(_) => "It won't slide apart"
    :shortcut(_) => "There's a shortcut"
    :stuck(_) => "It's stuck"
    :unfinished => "Too loose to tell"
  }
}

pub fn explanation(finding: Finding) -> Text {
  positions = finding.positions.with_noun("position", "positions")
  match finding.verdict {
    :forced(replay) => "The search tried all {positions}, and no piece can leave out of turn. It comes apart in {slide_count(replay)}."
    :hooked(replay) => {
      turn = finding.verdict.hooked_piece() else panic("this verdict has one")
      "{replay.gate.pieces[turn].wood.label} can get clear of the frame, but it's still hooked, and can't slide free. Carve it a way out of the hook."
    }
    :shortcut(replay) => {
      upset = upset_in(replay)
      when = if upset.is_tie { "together with" } else { "before" }
      "{upset.early.label} can come out {when} {upset.due.label}, in {slide_count(replay)}."
    }
    :stuck(replay) => "{trapped_in(replay)} The search tried every position. Try another opening, or a gap to shuffle in."
    :unfinished =>
      "The search stopped at its limit of {positions}. It met no shortcut, but there may be one."
  }
}

fn slide_count(replay: Replay) -> Text { replay.slides().size.with_noun("slide", "slides") }

fn trapped_in(replay: Replay) -> Text {
  freed = count_out(replay.end())
  if freed == 0 { return "No piece can get out." }
  pieces = replay.gate.pieces
  "Nothing can follow {pieces[freed - 1].wood.label} out, so {pieces[freed].wood.label} is trapped."
}

pub fn describe_slide(gate: Gate, slide: Slide) -> Text {
  text = "{gate.pieces[slide.piece].wood.label} {slide.way.name} {slide.to - slide.from}"
  if slide.shoved.is_empty() { text } else { "{text}, pushing {names(gate, slide.shoved)}" }
}

pub fn names(gate: Gate, pieces: [Int]) -> Text {
  var labels = pieces.map(piece => gate.pieces[piece].wood.label)
  last = labels.pop() else return ""
  if labels.is_empty() { last } else { "{labels.join(", ")} and {last}" }
}

// Says what to do to a cell, given the gate as it will be afterward.
pub fn describe_change(changed: Gate, cell: Cell) -> Text {
  if changed.wood_at(cell) is some(wood) { return "Grow {wood.label} here" }
  if changed.frame.is_inside(cell.x, cell.y) { return "Chisel this cell away" }
  if changed.frame.is_solid(cell.x, cell.y) {
    "Close the frame here"
  } else {
    "Open the frame here"
  }
}

pub fn best_so_far(best: Offer?) -> Text {
  offer = best else return "Looking for a way to finish it…"
  "Found a way that changes {changed_cells(offer)}. Looking for a smaller one…"
}

pub fn describe_offer(offer: Offer) -> Text {
  text = "Changes {changed_cells(offer)}, and comes apart in {offer.slides.with_noun("slide", "slides")}."
  if not offer.is_reordered() { return text }
  "{text} The new order is {offer.order().map(wood => wood.label).join(", ")}."
}

fn changed_cells(offer: Offer) -> Text {
  if offer.changed.is_empty() { "no cells" } else { offer.changed.size.with_noun("cell", "cells") }
}

// There may still be a way, so this never says that there's none.
pub fn no_offer(has_pins: Bool, may_reorder: Bool) -> Text {
  "No way to finish it was found." + match (has_pins, may_reorder) {
    (true, false) => ` Try fewer pins, or tick "It may change my order".`
    (true, true) => " Try fewer pins."
    (false, false) => ` Try ticking "It may change my order".`
    (false, true) => ""
  }
}
