# Reviews

## 2027-01-08, after the `keep` line (0792bff)
**No bug was found.**

### What was tried
All of it went to the built server, over TCP, on four cores.
- **Answers.** 52,141 pits from 8,000 random models matched a separate, exact maximum flow. The models
  had shuffled blocks, walls and kept columns, air, many ties, repeated prices, up to 250 benches and
  the largest numbers. So did two pits in models of about 250,000 blocks, and README.md's examples hold.
- **Text.** Signs, exponents, huge numbers, stray bytes, CR LF, lines of 256 and 257 bytes, and lines out
  of place were each read as documented, or refused with the right line number.
- **Size.** 250 deposits of about 250,000 blocks, with and without a road, a river or a lease, got all of
  their 40 prices. With a road, none took 10 s. 500 prices on the widest and deepest models, and 1,500
  sets of awkward walls, were fine too. The largest peak noted for one connection was about 150 MB.
- **Callers.** 70 large uploads at once got the same pits as one alone. Also a full server, slow readers,
  half-closed and stalled clients, a bad line with more input behind it, and a shutdown and restart
  during searches.

### Known gaps, for the owner to decide
README.md or NOTES.md names each of these, so none is counted as a bug.
1. **A call can't be canceled by closing its connection.** A client sent the model in 2 and `price 1`, and
   closed a second later, as Ctrl-C would. The server kept its place, and a core busy, for 88 s more.
   Each retry would add another such search. Should there be a way to cancel?
2. **Deep models can take minutes, with no sign of progress.** `model 31 32 250 spread 0.7 mining 1 milling 0`,
   with 1,000 tonnes and `2000 × X / 30` of metal (rounded down) in each block, took 90 to 120 s for
   `price 1`. A plain push-relabel solver took 52 s, so the model is hard in itself. Ordinary deposits
   come near that too: 40 prices on log-normal grades took 49 s in 50 × 50 × 100 blocks at a spread of
   0.7, and 56 s in 63 × 63 × 62 at 0.99, with two servers sharing the cores. Is that acceptable?
3. **Ore that lies under the slope from a kept column stays, however rich it is.** This is NOTES.md's open
   question. In 3 × 1 × 2 blocks of 1 tonne, with spread 1, mining 1, milling 0, `keep 0 0` and 1,000 of
   metal at 1 0 1, `price 10` gives an empty pit. That follows SPEC.md's rule on overlying blocks, but
   someone who reads "right up to its edge" may expect `0 2 1`.
4. **One upload can hold up everyone else for a second.** While `model 20 50 250 …` with
   `wall 1 249 north 0.99 east 3.59 south 0.99 west 3.59` was being accepted, another client waited
   0.9 s. None of the 1,500 sets of walls took much longer to accept.
5. **One address can take every place.** After 75 one-block uploads from one address, the next client got
   `error the server is full`, and still did once those 75 had been idle for 6 s. That only matters if
   clients leak connections, or if strangers can reach the port.

## 2027-01-08, a second look (6b5caef)
**No bug was found.** This review looked where the one above didn't.

### What was tried
All of it went to the built server, over TCP.
- **Shaped deposits.** 3,481 draws of about 250,000 blocks, some of them repeats, each got their pit at one
  price, the slowest in 19 s. They mixed seams, veins, lenses, nuggets and valleys with spreads down to
  0.01, berms, a wall on every bench, and a kept rim or shaft. For a vein that took 17 s, a plain
  push-relabel solver gave the same tonnes and value, in 54 s.
- **Calls that arrive during searches.** On 72 such models, 20 prices were sent at random moments, each
  line in two pieces. All 1,440 pits matched those asked one at a time with X and Y swapped. 500 prices a
  cent apart took 7 s on one deposit and 20 s on another.
- **Small machines.** 500 prices on the widest model gave the same pits on one, two and four cores, and
  with memory limits from 200 MB to 2 GB and every place taken. 21,000 connections that were cut short or
  reset left no memory, descriptor or place behind.
- **The real clock.** The limits of 30 s, a minute and ten minutes all hold, and the ten minutes start at
  the last answer. A call sent at one byte every 25 s was answered.
- **Signals.** Ctrl-C stops the server as SIGTERM does. Suspending it for 41 s lost no search or upload.
- **Exported text.** A byte order mark, UTF-16, bare CR endings, decimal commas, a currency sign and a
  second upload were refused with the right line number. So was a bad line early in a slow upload.

### Known gaps, for the owner to decide
These add to the five above. None gave a wrong pit. 6 and 7 are the server library's ways, and 8 follows
from README.md's four searches at a time, so none is counted as a bug.
6. **A client that pauses, or reads very slowly, loses its answers and its model.** 40 prices on
   100 × 100 × 25 blocks make 887 KB of answers. A client that waited 75 s before reading got 130 KB and a
   reset, as NOTES.md says. But so did one that read 1,000 bytes every second, though README.md and
   NOTES.md only speak of reading nothing. At 4,000 bytes a second it got them all. Someone who pages
   through the answers would meet this. Should reading get ten minutes, as thinking does?
7. **SIGHUP ends the server with no warning to its clients.** Closing its terminal sends that signal.
   Clients with an open call saw an ordinary close, with no reset or error line, as they did after
   SIGKILL. One that had closed its sending side can only tell by counting its answers.
8. **Four slow calls hold up the rest on their connection, even if they're the same price.** The model was
   `model 50 50 100 spread 1.19 mining 1 milling 0`, with 1,000 tonnes in each block and 5,000 of metal in
   those at X = 25. After `price 10` four times, `price 0` waited 25 s for its empty pit. Other connections
   suffer less: beside 40 busy ones, a one-block model waited 3 s.

## The owner's decisions
Gaps 4, 6, 7 and 8 were mended as README.md now describes, though four slow calls at different prices may
still hold up a fifth. Gaps 1, 2, 3 and 5 stay as they are.
