import ./drawn { barred, corridor, dogleg, drawn, drawn_code, gates_near, hook, knot, ring }
import ./model { Outcome, fewest_slides, outcome_of }
import ./notation
import ./patterns

fn moves(replay: Replay) -> List<(Int, Direction, Int)> {
  replay.slides().map(slide => (slide.piece, slide.way, slide.to - slide.from))
}

test "a piece that can step aside lets another out early" {
  :shortcut(replay) = examine(drawn("ab", corridor), 1000).verdict else panic("Ash can step aside")
  expect moves(replay) == [(0, :down, 1), (1, :right, 3)]
  expect replay.end() == [some(Offset { x: 0, y: 1 }), none]
}

test "a knot that needs partial moves is forced, in as few slides as there can be" {
  finding = examine(drawn("cba", knot), 1000)
  :forced(replay) = finding.verdict else panic("the knot is sound")
  expect replay.slides().size == 11 and finding.positions == 96
  expect replay.slides().flat_map(slide => slide.freed) == [0, 1, 2]
}

test "the order is only called forced if the search finishes within its limit" {
  expect examine(drawn("cba", knot), 96).verdict is :forced(_)
  expect examine(drawn("cba", knot), each(0, 1, 95)).verdict is :unfinished
}

test "a gate with no opening is stuck from the start" {
  gate = drawn("ab", corridor.replace("ba.", "ba#"))
  :stuck(replay) = examine(gate, 1000).verdict else panic("there's no way out")
  expect replay.pushes.is_empty()
}

test "two pieces that leave together are a shortcut" {
  gate = drawn(
    "ab",
    """
      ######
      #aaa..
      #aba..
      #bbb..
      #bbb..
      ######
      """,
  )
  :shortcut(replay) = examine(gate, 1000).verdict else panic("they're hooked together")
  expect moves(replay) == [(0, :right, 5)] and replay.end() == [none, none]
}

// Ash can drag Elm out to the left at once, but Elm's mouth is then still within the frame's edge.
const pouch = """
  ######
  .ee.e#
  .e..e#
  .eaee#
  .eeee#
  ######
  """

test "a longer solution is shown if the quickest leaves a piece hooked" {
  :forced(replay) = examine(drawn("ae", pouch), 1000).verdict else panic("Ash can step up first")
  expect moves(replay) == [(0, :up, 1), (1, :left, 4), (1, :left, 1)]
}

test "the pieces before a hooked one slide free, even if that takes longer" {
  picture = "#######\n.ee.ee#\n.e..ee#\n.eaeee#\n.eeebe#\n.eeeee#\n#######"
  :hooked(replay) = examine(drawn("abe", picture), 1000).verdict else panic("Elm closes Birch in")
  expect moves(replay) == [(0, :up, 1), (1, :left, 4), (1, :left, 1)]
  expect replay.slides().map(slide => slide.freed) == [[], [0], [1]]
}

fn outcome(gate: Gate) -> Outcome {
  match examine(gate, 100_000).verdict {
    :forced(_) => :forced
    :hooked(replay) => :hooked(count_out(replay.end()) - 1)
    :shortcut(_) => :shortcut
    :stuck(replay) => :stuck(count_out(replay.end()))
    :unfinished => panic("these gates are small")
  }
}

fn slide_count(gate: Gate) -> Int? { examine(gate, 100_000).verdict.replay()?.slides().size }

test "on wider gates too, a replay has as few slides as there can be" {
  set_time_limit(2m)
  pattern = each(patterns.Pattern.leaky_latch, :cottage, :orchard, :kissing_gate)
  expect slide_count(pattern.gate()) == fewest_slides(patterns.code_of(pattern))
}

// Compares the search with the model on each of these gates, and gives the outcomes that it met.
fn compare_with_model(gates: [Gate]) -> Set<Outcome> {
  var outcomes = Set<Outcome>()
  for gate in gates {
    code = notation.write(gate)
    expect outcome(gate) == outcome_of(code)
    expect slide_count(gate) == fewest_slides(code)
    outcomes.add(outcome(gate))
  }

  outcomes
}

test "the search agrees with the model on every gate that's one cell from the knot" {
  outcomes = compare_with_model(gates_near(drawn(each("cba", "cab", "bca"), knot)))
  expect outcomes.size >= 2
}

test "the search agrees with the model on every gate that's one cell from a hook" {
  set_time_limit(2m)
  hooks = [
    drawn("ae", ring),
    drawn("ae", hook),
    drawn("ae", dogleg),
    drawn("ae", pouch),
    drawn("bae", barred),
  ]
  outcomes = compare_with_model(hooks.flat_map(gates_near))
  expect outcomes.has(:forced) and outcomes.any(found => found is :hooked(_))
}

type Spot = Int where 0 <= it < 42

table Mark | letter: Str {
  solid    | "x"
  empty    | "0"
  ash      | "a"
  birch    | "b"
  cherry   | "c"
}

test "the search agrees with the model on gates that wander further" (marks: List<(Spot, Mark)>) {
  var code = drawn_code("cba", knot)
  for (at, mark) in marks {
    changed = code[..at] + mark.letter + code[at + 1..]
    if notation.read(changed) is not none { code = changed }
  }

  gate = notation.read(code) else panic("only good changes were kept")
  expect outcome(gate) == outcome_of(code)
}
