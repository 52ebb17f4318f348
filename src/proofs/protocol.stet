// Why a reply splits back into the numbers that it was written from.
part of protocol

spec fn is_word(text: [u8]) -> Bool { not text.has(' ') and not text.has('\n') }

// The reply has the totals and the first `count` rows.
spec fn says_rows(reply: [u8], answer: Answer, count: Int) -> Bool {
  (lines, rows) = (reply.parts('\n'), answer.pit.outline.rows)
  0 <= count <= rows.size
    and lines.size == count + 2
    and wire.says_totals(lines[0], answer)
    and (every y in 0..count { wire.says_depths(lines[1 + y], rows[y]) })
    and lines[count + 1].is_empty()
    and reply.last() == some('\n')
}

proof fn one_more_row(reply: [u8], line: [u8], answer: Answer, y: Int) {
  require says_rows(reply, answer, y), y < answer.pit.outline.rows.size
  require wire.says_depths(line, answer.pit.outline.rows[y]), not line.has('\n')
  claim says_rows(reply + line + "\n", answer, y + 1)

  body = reply[..reply.size - 1]
  prove reply == body + ['\n'] + []
}
