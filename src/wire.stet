// What the protocol's text says, in the terms that claims use. As in rules.stet, none of this runs,
// and it calls none of the code that it judges.
import ./model { Block, Header, Price }

type Hundredths = Decimal(2)

pub spec fn says_header(line: [u8], header: Header) -> Bool {
  line.word_list()
      is ["model", width, length, benches, "spread", spread, "mining", mining, "milling", milling]
    and parsed_int(width) == header.grid.width
    and parsed_int(length) == header.grid.length
    and parsed_int(benches) == header.grid.benches
    and says_hundredths(spread, header.spread.units)
    and says_hundredths(mining, header.costs.mining.units)
    and says_hundredths(milling, header.costs.milling.units)
}

pub spec fn says_block(line: [u8], block: Block) -> Bool {
  line.word_list() is ["block", x, y, bench, tonnes, metal]
    and parsed_int(x) == block.at.x
    and parsed_int(y) == block.at.y
    and parsed_int(bench) == block.at.bench
    and parsed_int(tonnes) == block.rock.tonnes
    and parsed_int(metal) == block.rock.metal
}

pub spec fn says_end(line: [u8]) -> Bool { line.word_list() is ["end"] }

pub spec fn says_call(line: [u8], price: Price) -> Bool {
  line.word_list() is ["price", amount] and says_hundredths(amount, price.units)
}

pub spec fn says_hundredths(word: [u8], count: Int) -> Bool {
  word.size <= Size.max_items()
    and is_utf8(word)
    and Hundredths.read(word) is some(number)
    and number.units == count
}
