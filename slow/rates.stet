// Prints the README's table of how often a rough gate is finished. It takes several minutes:
//
//     stet build slow/rates.stet && tmp/rates
import parallel
import /site/src/finish_rules { Finisher }
import /site/src/gate { Side }
import /site/src/offer { Request }
import /site/src/sketch { Sketch }
import ./roughing { rough_gate }

// The walk was tuned on the seeds below 40.
const seeds = List.filled_by(40, i => 1000 + i)

fn cells_changed(request: Request) -> Int? {
  var finisher = Finisher(request)
  loop {
    progress = finisher.advance()
    if progress.is_over { return progress.best?.changed.size }
  }
}

fn rate(side: Side, piece_count: Int, may_reorder: Bool) -> Text {
  changes = parallel
    .map(seeds, seed => cells_changed(Request {
      sketch: Sketch(rough_gate(side, piece_count, seed)),
      may_reorder,
    }))
    .filter_map(found => found)
    .sorted()
  median = changes.get(changes.size / 2) else return "0"
  "{changes.size} ({median.with_noun("cell", "cells")})"
}

fn main() {
  for (side, piece_count) in [(5, 3), (5, 4), (6, 4), (6, 5), (7, 5), (8, 6), (8, 8)] {
    (kept, freed) = (rate(Side(side), piece_count, false), rate(Side(side), piece_count, true))
    Console.print("| {side} by {side} | {piece_count} | {kept} | {freed} |")
  }
}
