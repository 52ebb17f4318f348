// Why the lines of an upload describe the model that's made from it.
part of uploading

// The lines are a header, and then these blocks, walls and kept columns in any order.
spec fn says_upload(
  lines: [Text],
  header: Header,
  given: [Block],
  walls: [Wall],
  kept_columns: Set<Column>,
) -> Bool {
  if lines.is_empty() { return false }
  rest = lines[1..]
  wire.says_header(lines[0], header)
    and rest.all(
      line => given.any(block => wire.says_block(line, block))
        or walls.any(wall => wire.says_wall(line, wall))
        or wire.says_keep_of(line, kept_columns)
    )
    and given.all(block => rest.any(line => wire.says_block(line, block)))
    and walls.all(wall => rest.any(line => wire.says_wall(line, wall)))
    and wire.says_all_kept(rest, kept_columns)
}

proof fn upload_says_model(
  lines: [Text],
  header: Header,
  given: [Block],
  walls: [Wall],
  model: Model,
) {
  require rules.is_model_of(model, header, given, walls, model.kept_columns)
  claim if lines.size >= 2
      and says_upload(lines[..lines.size - 1], header, given, walls, model.kept_columns)
      and wire.says_end(lines[lines.size - 1]) {
    wire.says_model(lines, model)
  } by {
    middle = lines[1..lines.size - 1]
    prove every bench in 0..model.cone.spreads.size {
      every wall in walls {
        every line in middle {
          if rules.covers(wall, bench) and wire.says_wall(line, wall) {
            wire.says_wall_at(line, bench)
          }
        }
      }
    }
  }
}
