// Why the lines of an upload describe the model that's made from it.
part of uploading

// The lines are the upload's header, and then its blocks, walls and kept columns in any order.
spec fn says_upload(lines: [Text], upload: Upload) -> Bool {
  if lines.is_empty() { return false }
  rest = lines[1..]
  wire.says_header(lines[0], upload.header)
    and rest.all(
      line => upload.given.any(block => wire.says_block(line, block))
        or upload.walls.any(wall => wire.says_wall(line, wall))
        or wire.says_keep_of(line, upload.kept_columns)
    )
    and upload.given.all(block => rest.any(line => wire.says_block(line, block)))
    and upload.walls.all(wall => rest.any(line => wire.says_wall(line, wall)))
    and wire.says_all_kept(rest, upload.kept_columns)
}

proof fn upload_says_model(lines: [Text], upload: Upload, model: Model) {
  require rules.is_model_of(model, upload)
  claim if lines.size >= 2
      and says_upload(lines[..lines.size - 1], upload)
      and wire.says_end(lines[lines.size - 1]) {
    wire.says_model(lines, model)
  } by {
    middle = lines[1..lines.size - 1]
    prove every bench in 0..model.cone.spreads.size {
      every wall in upload.walls {
        every line in middle {
          if rules.covers(wall, bench) and wire.says_wall(line, wall) {
            wire.says_wall_at(line, bench)
          }
        }
      }
    }
  }
}
