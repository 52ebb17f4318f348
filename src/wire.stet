// What the protocol's text says, in the terms that claims use. As in rules.stet, none of this runs,
// and it calls none of the code that it judges.
import ./grid { Column }
import ./model { Block, Header, Model, Price, Wall }
import ./outline { Depth }
import ./rules
import ./study { Answer }

type Hundredths = Decimal(2)

pub spec fn says_header(line: [u8], header: Header) -> Bool {
  line.word_list()
      is ["model", width, length, benches, "spread", spread, "mining", mining, "milling", milling]
    and parsed_int(width) == header.grid.width
    and parsed_int(length) == header.grid.length
    and parsed_int(benches) == header.grid.benches
    and says_hundredths(spread, header.spread.units)
    and says_hundredths(mining, header.costs.mining.units)
    and says_hundredths(milling, header.costs.milling.units)
}

pub spec fn says_block(line: [u8], block: Block) -> Bool {
  line.word_list() is ["block", x, y, bench, tonnes, metal]
    and parsed_int(x) == block.at.x
    and parsed_int(y) == block.at.y
    and parsed_int(bench) == block.at.bench
    and parsed_int(tonnes) == block.rock.tonnes
    and parsed_int(metal) == block.rock.metal
}

pub spec fn says_wall(line: [u8], wall: Wall) -> Bool {
  line.word_list()
      is ["wall", first, last, "north", north, "east", east, "south", south, "west", west]
    and parsed_int(first) == wall.first
    and parsed_int(last) == wall.last
    and says_hundredths(north, wall.spreads.north.units)
    and says_hundredths(east, wall.spreads.east.units)
    and says_hundredths(south, wall.spreads.south.units)
    and says_hundredths(west, wall.spreads.west.units)
}

pub spec fn says_keep(line: [u8], column: Column) -> Bool {
  line.word_list() is ["keep", x, y] and parsed_int(x) == column.x and parsed_int(y) == column.y
}

pub spec fn says_end(line: [u8]) -> Bool { line.word_list() is ["end"] }

// The lines are a header, some blocks, walls and kept columns, and `end`. The model has that
// header, each of those blocks with air elsewhere, and each of those walls with the header's spread
// elsewhere. It keeps each of those columns, and no other.
pub spec fn says_model(lines: [Text], model: Model) -> Bool {
  if lines.size < 2 { return false }
  middle = lines[1..lines.size - 1]
  says_header(lines[0], Header { grid: model.grid, spread: model.spread, costs: model.costs })
    and says_end(lines[lines.size - 1])
    and rules.fills_its_grid(model)
    and middle.all(
      line => model.blocks.any(block => says_block(line, block))
        or says_wall_of(line, model)
        or says_keep_of(line, model.kept_columns)
    )
    and model.blocks.all(
      block => rules.is_air(block.rock) or middle.any(line => says_block(line, block))
    )
    and says_all_kept(middle, model.kept_columns)
    and every bench, spreads in model.cone.spreads {
      rules.is_all_round(spreads, model.spread) or middle.any(line => says_wall_at(line, bench))
    }
}

pub spec fn says_wall_of(line: [u8], model: Model) -> Bool {
  any wall: Wall { says_wall(line, wall) and rules.has_wall(model, wall) }
}

pub spec fn says_wall_at(line: [u8], bench: Int) -> Bool {
  any wall: Wall { says_wall(line, wall) and rules.covers(wall, bench) }
}

pub spec fn says_keep_of(line: [u8], columns: Set<Column>) -> Bool {
  any column: Column { says_keep(line, column) and columns.has(column) }
}

pub spec fn says_all_kept(lines: [Text], columns: Set<Column>) -> Bool {
  every column: Column {
    if columns.has(column) { lines.any(line => says_keep(line, column)) }
  }
}

pub spec fn lines_of(input: [u8]) -> [Text] { input.line_list().map(line => line.utf8_lossy()) }

pub spec fn is_whole_lines(input: [u8]) -> Bool { input.size == 0 or input[input.size - 1] == '\n' }

pub spec fn says_call(line: [u8], price: Price) -> Bool {
  line.word_list() is ["price", amount] and says_hundredths(amount, price.units)
}

pub spec fn says_ready(reply: [u8], model: Model) -> Bool {
  reply
    == "ready " + signed_decimal(model.grid.width * model.grid.length * model.grid.benches) + "\n"
}

// A client that splits the reply at newlines and spaces, and reads its numbers, gets this answer.
pub spec fn says_answer(reply: [u8], answer: Answer) -> Bool {
  (lines, rows) = (reply.parts('\n'), answer.pit.outline.rows)
  lines.size == rows.size + 2
    and says_totals(lines[0], answer)
    and (every y, row in rows { says_depths(lines[1 + y], row) })
    and lines[lines.size - 1].is_empty()
}

pub spec fn says_totals(line: [u8], answer: Answer) -> Bool {
  line.parts(' ') is ["pit", price, "tonnes", tonnes, "value", value, "searched", searched]
    and says_hundredths(price, answer.pit.price.units)
    and parsed_int(tonnes) == answer.pit.tonnes
    and says_hundredths(value, answer.pit.value.units)
    and parsed_int(searched) == answer.searched
}

pub spec fn says_depths(line: [u8], row: [Depth]) -> Bool {
  words = line.parts(' ')
  words.size == row.size and every x, depth in row { parsed_int(words[x]) == Int(depth) }
}

pub spec fn says_hundredths(word: [u8], count: Int) -> Bool {
  word.size <= Size.max_items()
    and is_utf8(word)
    and Hundredths.read(word) is some(number)
    and number.units == count
}
