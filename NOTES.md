# Notes

## Open questions
- **Should the idle limit leave time to read?** The server can't see a client read answers that have
  already reached its machine, which often holds the last 128 KB. Pauses among those add up as idle time.
  So a client that leaves one small answer unread for nine minutes has one minute left to send its next
  call. Rule 11 could only cover that with a longer idle limit, which was to stay at ten minutes.

## Rules that must always hold
1. No pit digs a block without digging every block in its cone, by the walls that I uploaded, in
   whatever order I sent them. That has no exception, so there's no sheer face beside a kept column.
2. No pit that could be dug is worth more than the one I'm given. If another is worth the same, mine
   is the smaller.
3. A higher price's pit contains every lower price's pit.
4. A pit's value and tonnage are the exact sums over the blocks inside its outline.
5. My other calls can make an answer come sooner, but never change it.
6. Each call that I open is answered once, from my own model, however often I repeat its price.
7. If my input is cut short, I'm told so, and the part of a line that arrived is never acted on.
8. Making a wall flatter never makes the pit at any price worth more.
9. No walls that are allowed overflow a number, or run my connection out of memory.
10. No pit, at any price, digs rock in a column that I kept.
11. A pause of under ten minutes in my reading loses me neither an answer nor my model.

## Other rules
- A client may close its sending side after its last call, and still gets every answer.
- A client's searches stop once its connection is reset. An ordinary close looks like closing just the
  sending side, so they then go on until the next answer or TCP keepalive shows that it's gone.
- A client that closes without having sent anything gets no reply.
- A `wall` or `keep` line that's misspelled gets the error for an unknown line, which gives each
  line's form.
- The answers to calls that shared a search are sent one after another, with no others between them.
- A line may end in LF or CR LF, and has at most 256 bytes. A blank line is a bad line.
- Words are separated by any spaces or tabs. A number may have a sign and leading zeros. A price, a
  cost or a spread may also have an exponent, or zeros past its second decimal place.
- A client that's waiting for an answer isn't idle. One that's silent for 30 s partway through a
  line or an upload is told that it was idle, once its open calls are answered, and is disconnected.
- A client's ten idle minutes start once its machine has received the last answer. One whose input has
  ended keeps its place until then.
