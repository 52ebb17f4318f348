// The lines that clients send and receive. README.md describes them.
import ./cone { Spread, Spreads, Widths }
import ./grid { Column, Coordinate, Grid, Position, Side }
import ./model { Block, Cost, Costs, Header, Metal, Model, Money, Price, Rock, Tonnes, Wall }
import ./outline { Depth }
import ./study { Answer }
import ./wire

part proofs/protocol

pub const max_line_size = 256

// What's wrong with a line. The message never quotes the client's own text.
pub data BadLine { message: Text }

// model WIDTH LENGTH BENCHES spread WIDTHS mining COST milling COST
pub fn parse_header(line: Str) -> Header {
  claim never panics
  claim if succeeds { wire.says_header(line, result) }
  claim every header: Header {
    if wire.says_header(line, header) { succeeds }
  }

  ["model", width, length, benches, "spread", spread, "mining", mining, "milling", milling] =
    line.words().list()
      else fail expected("model WIDTH LENGTH BENCHES spread WIDTHS mining COST milling COST")

  Header {
    grid: grid_of(parse_side(width), parse_side(length), parse_side(benches)),
    spread: parse_spread(spread),
    costs: Costs { mining: parse_cost(mining), milling: parse_cost(milling) },
  }
}

// What may follow the header.
pub type UploadLine = block(Block) | wall(Wall) | keep(Column) | end

const wall_form = "wall FIRST LAST north N east E south S west W"

pub fn parse_upload_line(line: Str) -> UploadLine {
  claim never panics
  claim if succeeds and result is :block(block) { wire.says_block(line, block) }
  claim if succeeds and result is :wall(wall) { wire.says_wall(line, wall) }
  claim if succeeds and result is :keep(column) { wire.says_keep(line, column) }
  claim (succeeds and result is :end) == wire.says_end(line)
  claim every block: Block {
    if wire.says_block(line, block) { succeeds }
  }

  claim every wall: Wall {
    if wire.says_wall(line, wall) { succeeds }
  }

  claim every column: Column {
    if wire.says_keep(line, column) { succeeds }
  }

  match line.words().list() {
    ["end"] => :end
    ["block", x, y, bench, tonnes, metal] => :block(Block {
      at: Position {
        x: parse_coordinate(x),
        y: parse_coordinate(y),
        bench: parse_coordinate(bench),
      },
      rock: Rock { tonnes: parse_tonnes(tonnes), metal: parse_metal(metal) },
    })
    ["wall", first, last, "north", north, "east", east, "south", south, "west", west] => :wall(
      wall_of(parse_bench(first), parse_bench(last), Spreads {
        north: parse_spread(north),
        east: parse_spread(east),
        south: parse_spread(south),
        west: parse_spread(west),
      })
    )
    ["keep", x, y] => :keep(Column { x: parse_coordinate(x), y: parse_coordinate(y) })
    else => fail expected("block X Y BENCH TONNES METAL, {wall_form}, keep X Y, or end")
  }
}

// price PRICE
pub fn parse_call(line: Str) -> Price {
  claim never panics
  claim if succeeds { wire.says_call(line, result) }
  claim every price: Price {
    if wire.says_call(line, price) { succeeds }
  }

  ["price", word] = line.words().list() else fail expected("price PRICE")
  if Money.read(word) is some(amount) and Price.of(amount) is some(price) { return price }
  fail bad_decimal("a price", "0", model.max_price)
}

pub fn misplaced(reason: model.Misplaced) -> BadLine {
  message = match reason {
    :block_outside => "the block is outside the model"
    :block_given_twice => "the block was given before"
    :wall_outside => "the wall covers a bench that's outside the model"
    :walls_overlap => "an earlier wall covers one of these benches"
    :column_outside => "the column is outside the model"
  }

  BadLine { message }
}

pub fn too_many_calls() -> BadLine {
  BadLine { message: "a connection may open at most {study.max_calls} calls" }
}

pub fn long_line() -> BadLine {
  BadLine { message: "a line may have at most {max_line_size} bytes" }
}

pub fn unfinished_line() -> BadLine {
  BadLine { message: "the input ended partway through a line" }
}

pub fn unfinished_upload() -> BadLine {
  BadLine { message: "the input ended partway through the upload" }
}

pub fn ready_reply(model: Model) -> Text { "ready {model.blocks.size}\n" }

// A line of totals, and then a line of depths for each row of the model.
pub fn pit_reply(answer: Answer) -> Text {
  proved require every row in answer.pit.outline.rows { not row.is_empty() }
  claim wire.says_answer(result, answer)

  var reply = totals_line(answer) + "\n"
  for y, row in answer.pit.outline.rows {
    // What's been written so far already reads back.
    invariant says_rows(reply, answer, y)

    line = depths_line(row)
    proof one_more_row(reply, line, answer, y)
    reply.add(line)
    reply.add("\n")
  }

  reply
}

fn totals_line(answer: Answer) -> Text {
  claim wire.says_totals(result, answer) and not result.has('\n')

  Answer { pit, searched, calls_answered: _ } = answer
  line_of([
    "pit",
    "{pit.price}",
    "tonnes",
    "{pit.tonnes}",
    "value",
    "{pit.value}",
    "searched",
    "{searched}",
  ])
}

fn depths_line(row: [Depth]) -> Text {
  proved require not row.is_empty()
  claim wire.says_depths(result, row) and not result.has('\n')

  line_of(row.map(depth => "{depth}"))
}

fn line_of(words: [Text]) -> Text {
  proved require not words.is_empty() and every word in words { is_word(word) }
  claim result.parts(' ') == words and not result.has('\n')

  words.join(" ")
}

pub fn error_reply(line_number: Int, bad: BadLine) -> Text {
  "error line {line_number}: {bad.message}\n"
}

fn expected(form: Str) -> BadLine { BadLine { message: "expected {form}" } }

fn grid_of(width: Side, length: Side, benches: Side) -> Grid {
  if width * length * benches > grid.max_blocks {
    fail BadLine { message: "a model may have at most {grid.max_blocks} blocks" }
  }

  Grid { width, length, benches }
}

fn wall_of(first: Coordinate, last: Coordinate, spreads: Spreads) -> Wall {
  if first > last {
    fail BadLine { message: "the first bench can't be greater than the last" }
  }

  Wall { first, last, spreads }
}

fn parse_side(word: Str) -> Side { parse_whole(word, "a side", 1, grid.max_side) }

fn parse_coordinate(word: Str) -> Coordinate {
  parse_whole(word, "a coordinate", 0, grid.max_side - 1)
}

fn parse_bench(word: Str) -> Coordinate { parse_whole(word, "a bench", 0, grid.max_side - 1) }

fn parse_tonnes(word: Str) -> Tonnes { parse_whole(word, "tonnes", 0, model.max_tonnes) }

fn parse_metal(word: Str) -> Metal { parse_whole(word, "metal", 0, model.max_metal) }

fn parse_whole(word: Str, what: Str, low: Int, high: Int) -> Int {
  if word.to_int() is some(number) and low <= number <= high { return number }
  fail BadLine { message: "{what} must be a whole number from {low} to {high}" }
}

fn parse_spread(word: Str) -> Spread {
  if Widths.read(word) is some(widths) and Spread.of(widths) is some(spread) { return spread }
  fail bad_decimal("the spread", "0.01", cone.max_spread)
}

fn parse_cost(word: Str) -> Cost {
  if Money.read(word) is some(amount) and Cost.of(amount) is some(cost) { return cost }
  fail bad_decimal("a cost", "0", model.max_cost)
}

fn bad_decimal(what: Str, low: Str, high: Int) -> BadLine {
  BadLine { message: "{what} must be from {low} to {high}, with at most two decimal places" }
}
