# Notes

## Open questions
SPEC.md is a short brief. These are the choices in it that change the answers, or who gets them.

- **What happens where a cone leaves the side of the model?** Ground outside the model is ignored,
  so a single row of blocks works as a cross-section. A pit that touches a side has no wall there,
  and its model should be made wider. The other choice was to forbid digging such a block.
- **What is a block worth?** Its metal at the call's price, less the cost of milling it, or nothing
  if milling would lose money. The cost of mining it comes off either way.
- **How wide is the cone?** It's round, and the model says how fast it widens. There's one slope for
  the whole model, and blocks are square when seen from above.
- **How long may a call take?** There's no limit, and one price on an awkward model of the largest
  size takes over a minute. The other choices are a time limit, smaller models or a faster search.
- **May one user fill the server?** Yes. Each connection is allowed the memory of the largest model,
  so 24 GB holds 75, however small their models are, and an idle one keeps its place for ten
  minutes. The other choices are a quota for each address, or evicting idle clients and their models.

## Rules that must always hold
1. No pit digs a block without digging every block in the cone above it.
2. No pit that could be dug is worth more than the one I'm given. If another is worth the same, mine
   is the smaller.
3. A higher price's pit contains every lower price's pit.
4. A pit's value and tonnage are the exact sums over the blocks inside its outline.
5. My other calls can make an answer come sooner, but never change it.
6. Each call that I open is answered once, from my own model.
7. If my input is cut short, I'm told so, and the part of a line that arrived is never acted on.

## Other rules
- A client may close its sending side after its last call, and still gets every answer.
- A client's searches stop once its connection is reset. An ordinary close looks like closing just the
  sending side, so they then go on until the next answer or TCP keepalive shows that it's gone.
- A client that closes without having sent anything gets no reply.
- A price that's asked twice is answered twice, and counts twice toward the connection's calls.
- A line may end in LF or CR LF, and has at most 256 bytes. A blank line is a bad line.
- Words are separated by any spaces or tabs. A number may have a sign and leading zeros. A price, a
  cost or the spread may also have an exponent, or zeros past its second decimal place.
- A client that's waiting for an answer isn't idle. One that's silent for 30 s partway through a
  line or an upload is told that it was idle, once its open calls are answered, and is disconnected.
- A full server may give a newcomer the place of a client that hasn't sent its first line within 5 s.
- A client that holds up its answers, by reading none of them for a minute, is reset.
- A shutdown gives open calls about three seconds. A connection that still has some is then reset,
  so that it can't be taken for one that was answered in full.
