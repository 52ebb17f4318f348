// The first part of a connection, in which the client uploads its model.
import cores
import server/listener { Connection }
import ./model { Misplaced, Model, Upload }
import ./protocol
import ./reading { Input, is_between_lines, lines_read }
import ./rules
import ./wire

part proofs/uploading

pub fn receive_model(edit connection: Connection, edit input: Input) -> Model {
  // The model is the one that the client's bytes describe, however they were split.
  spec is_new = (old connection).consumed.is_empty() and not (old connection).needs_crlf()
  claim if succeeds and is_new { wire.says_model(lines_read(connection), result) }

  var upload = Upload(protocol.parse_header(input.next(edit connection)))
  loop {
    invariant if is_new {
      is_between_lines(connection) and says_upload(lines_read(connection), upload)
    }

    line = input.next(edit connection) catch listener.EndReason.closed {
      fail protocol.unfinished_upload()
    }

    match protocol.parse_upload_line(line) {
      :block(block) => upload.add_block(block)
      :wall(wall) => upload.add_wall(wall)
      :keep(column) => upload.keep(column)
      :end => {
        model = finish_upload(upload)
        proof upload_says_model(lines_read(connection), upload, model)
        return model
      }
    } catch Misplaced(reason) {
      fail protocol.misplaced(reason)
    }
  }
}

// Walls can take seconds to work out, so that's done on a helper thread. A model without any takes
// about 10 ms, which is less than it could wait for one.
fn finish_upload(upload: Upload) -> Model {
  claim if succeeds { rules.is_model_of(result, upload) }

  if upload.walls.is_empty() { return upload.finish() }

  // Only a shutdown cancels the work.
  cores.compute(() => upload.finish()) else fail listener.EndReason.draining
}
