// Why reading a line at a time gives the lines of the whole input.
part of talk

spec fn lines_read(connection: listener.Connection) -> [Text] { wire.lines_of(connection.consumed) }

spec fn is_between_lines(connection: listener.Connection) -> Bool {
  wire.is_whole_lines(connection.consumed) and not connection.needs_crlf()
}

// The lines are a header, and then these blocks, walls and kept columns in any order.
spec fn says_upload(
  lines: [Text],
  header: Header,
  given: [Block],
  walls: [Wall],
  kept_columns: Set<Column>,
) -> Bool {
  if lines.is_empty() { return false }
  rest = lines[1..]
  wire.says_header(lines[0], header)
    and rest.all(
      line => given.any(block => wire.says_block(line, block))
        or walls.any(wall => wire.says_wall(line, wall))
        or wire.says_keep_of(line, kept_columns)
    )
    and given.all(block => rest.any(line => wire.says_block(line, block)))
    and walls.all(wall => rest.any(line => wire.says_wall(line, wall)))
    and wire.says_all_kept(rest, kept_columns)
}

proof fn upload_says_model(
  lines: [Text],
  header: Header,
  given: [Block],
  walls: [Wall],
  model: Model,
) {
  require rules.is_model_of(model, header, given, walls, model.kept_columns)
  claim if lines.size >= 2
      and says_upload(lines[..lines.size - 1], header, given, walls, model.kept_columns)
      and wire.says_end(lines[lines.size - 1]) {
    wire.says_model(lines, model)
  } by {
    middle = lines[1..lines.size - 1]
    prove every bench in 0..model.cone.spreads.size {
      every wall in walls {
        every line in middle {
          if rules.covers(wall, bench) and wire.says_wall(line, wall) {
            wire.says_wall_at(line, bench)
          }
        }
      }
    }
  }
}

proof fn one_more_line(before: [u8], line: [u8], had_crlf: Bool) {
  decreases before.size
  claim if wire.is_whole_lines(before)
      and not line.has('\n')
      and (had_crlf or line.last() != some('\r')) {
    (before + line + listener.line_ending(had_crlf)).line_list() == before.line_list() + [line]
  }

  end = before.find_or_end('\n')
  if end < before.size { one_more_line(before[end + 1..], line, had_crlf) }
}
