import ./cone { Spread }
import ./grid { Grid }
import ./model { Block }
import ./reference { BenchWalls, SmallPrice, SmallSide, random_model }

type Action = open(SmallPrice) | run(u8)

fn run_to_end(edit study: Study, effort: Int) -> List<Answer> {
  var answers = List<Answer>()
  while study.has_open_calls() { answers.append(study.run_round(effort)) }
  answers
}

fn deposit() -> Model {
  random_model(Grid { width: 12, length: 12, benches: 6 }, 1, 3)
}

test "however calls and rounds interleave, each call gets its own best pit, once" (
  width: SmallSide,
  benches: SmallSide,
  spread: Spread,
  walls: BenchWalls,
  seed: u32,
  actions: List<Action>,
) {
  grid = Grid { width, length: 3, benches }
  kept = reference.none_then_some_columns(grid, seed)
  model = random_model(grid, spread, seed, walls, kept)
  var study = Study(model), asked = List<Price>(), answers = List<Answer>()
  for action in actions {
    match action {
      :open(dollars) if asked.size == 500 => expect study.open(Price(dollars)) fails TooManyCalls {}
      :open(dollars) => {
        study.open(Price(dollars))
        asked.push(Price(dollars))
      }
      :run(effort) => answers.append(study.run_round(Int(effort)))
    }
  }

  answers.append(run_to_end(edit study, 50))
  pits = answers
    .flat_map(answer => List.filled(answer.calls_answered, answer.pit))
    .sorted_by(pit => pit.price)
  expect pits.map(pit => pit.price) == asked.sorted()

  // Answers at one price have to be the same, so just one of each is left to check.
  var different = pits
  different.dedup()
  expect different.size == Set.of(asked).size

  var at_lower_price = List<Block>()
  for pit in different {
    is_dug = reference.best_by_library(model, pit.price, kept)
    expect model.blocks.map(block => pit.outline.holds(block.at)) == is_dug

    dug = model.blocks.filter(block => pit.outline.holds(block.at))
    expect pit.tonnes == dug.sum(block => block.rock.tonnes)
    expect pit.value.units == dug.sum(block => reference.cents_of(model, block, pit.price))
    expect at_lower_price.all(block => pit.outline.holds(block.at))
    at_lower_price = dug
  }
}

test "a finished call narrows a search that's already running" {
  model = deposit()
  var study = Study(model)
  study.open(40)
  study.open(5)
  expect study.run_round(100).is_empty()
  expect study.running.map(job => job.search?.undecided.size) == [864, 864]

  [first, second] = run_to_end(edit study, 100) else panic("there are two answers")
  first_size = model.blocks.count(block => first.pit.outline.holds(block.at))
  expect 0 < first_size < 864
  expect first.searched == 864
  expect second.searched == if first.pit.price == 5 { 864 - first_size } else { first_size }
}

test "calls start in the order that halves the others" {
  var study = Study(deposit())
  for dollars in 1..=15 { study.open(Price(dollars)) }
  _ = study.run_round(1)
  expect study.running.map(job => job.price) == [8, 4, 12, 2]
}

test "a price that's been answered needs no search" {
  var study = Study(deposit())
  study.open(7)
  first = run_to_end(edit study, 1000)
  study.open(7)
  expect study.run_round(1) == [Answer { pit: first[0].pit, searched: 0, calls_answered: 1 }]
}

test "four calls at a slow price don't hold up a quick one" {
  var study = Study(deposit())
  for _ in 0..4 { study.open(7) }
  expect study.run_round(100).is_empty()
  study.open(0)
  expect study.run_round(100).map(answer => answer.pit.price) == [0]
}

type Repeats = Int where 0 <= it <= 5
type Turns = List<(SmallPrice, Repeats, u8?)> where it.size <= 30

test "repeating an open price doesn't change the round in which any pit is found" (
  seed: u32,
  turns: Turns,
) {
  model = random_model(Grid { width: 5, length: 3, benches: 4 }, 1, seed)
  var plain = Study(model), repeating = Study(model), open_prices = Set<Price>()
  for (dollars, repeats, effort) in turns {
    if open_prices.add(Price(dollars)) { plain.open(Price(dollars)) }
    for _ in 0..=repeats { repeating.open(Price(dollars)) }
    if effort is some(blocks) {
      for pit in same_round(edit plain, edit repeating, Int(blocks)) {
        open_prices.swap_remove(pit.price)
      }
    }
  }

  while plain.has_open_calls() { _ = same_round(edit plain, edit repeating, 50) }
  expect not repeating.has_open_calls()
}

fn same_round(edit a: Study, edit b: Study, effort: Int) -> List<Pit> {
  pits = a.run_round(effort).map(answer => answer.pit)
  expect b.run_round(effort).map(answer => answer.pit) == pits
  pits
}
