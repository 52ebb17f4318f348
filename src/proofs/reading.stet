// Why reading a line at a time gives the lines of the whole input.
part of reading

pub spec fn lines_read(connection: Connection) -> [Text] { wire.lines_of(connection.consumed) }

pub spec fn is_between_lines(connection: Connection) -> Bool {
  wire.is_whole_lines(connection.consumed) and not connection.needs_crlf()
}

proof fn one_more_line(before: [u8], line: [u8], had_crlf: Bool) {
  decreases before.size
  claim if wire.is_whole_lines(before)
      and not line.has('\n')
      and (had_crlf or line.last() != some('\r')) {
    (before + line + listener.line_ending(had_crlf)).line_list() == before.line_list() + [line]
  }

  end = before.find_or_end('\n')
  if end < before.size { one_more_line(before[end + 1..], line, had_crlf) }
}
