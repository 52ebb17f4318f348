# Open Pit Outlines

This is a TCP server for planning an open-pit mine. You upload a model of the ground and ask about
several metal prices, and for each price it tells you the most valuable pit to dig. Pits grow as the
price rises, so each pit that it finishes narrows the searches still running.

## The words that it uses
- A **model** divides the ground into a box of **blocks**, each with its tonnes of rock and the metal
  that could be recovered from it. A block with neither is **air**.
- A **bench** is one horizontal layer of blocks, and a **column** is a vertical stack of them.
- Every block that's dug costs money to mine. It's then **milled**, at a further cost, to get its metal,
  or else dumped. Rock that pays to mill is **ore**, and the rest is **waste**.
- The sides of a pit are its **walls**, which have to slope. A wall's **spread** is how many block widths
  it steps back for each bench that it rises. So 1 is 45° if blocks are cubes, and 2 is flatter.
- A block's **cone** is the blocks above it, widening at that spread, which have to be removed first.
- A pit's **outline** gives the number of benches that are dug in each column.
- A **call** asks for the best pit at one price. It's **open** until it has been answered.

## Try it
Build the server and start it. It runs until you press Ctrl-C, so it needs a terminal of its own.

```sh
stet build
tmp/main --listen 127.0.0.1:7070
```

Paste the rest into bash, in a second terminal. This model is a cross-section five blocks wide and two
benches deep, with two blocks of ore under waste. `ask` sends its input on a new connection, and prints
the first five lines that come back.

```sh
section='model 5 1 2 spread 1 mining 2 milling 8
block 0 0 0 100 0
block 1 0 0 100 0
block 2 0 0 100 0
block 3 0 0 100 0
block 1 0 1 100 80
block 2 0 1 100 40'

ask() { (exec 3<>/dev/tcp/127.0.0.1/7070 && cat >&3 && head -5 <&3); }

ask <<END
$section
end
price 30
price 30.01
END
```

The server accepts the model's ten blocks, and answers each call with a pit's totals and its outline.
At 30.00 the second block of ore only breaks even, so the smaller pit wins.

```
ready 10
pit 30.01 tonnes 600 value 801.20 searched 10
1 2 2 1 0
pit 30.00 tonnes 400 value 800.00 searched 10
1 2 1 0 0
```

Walls can differ by direction and by depth. This `wall` line makes the east wall twice as flat on the
top bench:

```sh
ask <<END
$section
wall 0 0 north 1 east 2 south 1 west 1
end
price 30
price 30.01
END
```

The first block of ore then has to uncover the second, which becomes worth digging at 30.00 too:

```
ready 10
pit 30.01 tonnes 600 value 801.20 searched 10
1 2 2 1 1
pit 30.00 tonnes 600 value 800.00 searched 10
1 2 2 1 1
```

Ground that can't be mined, such as a road, is **kept** a column at a time:

```sh
ask <<END
$section
keep 3 0
end
price 30
price 30.01
END
```

The second block of ore can't be uncovered without that column's rock, so it stays at any price:

```
ready 10
pit 30.01 tonnes 400 value 800.80 searched 10
1 2 1 0 0
pit 30.00 tonnes 400 value 800.00 searched 10
1 2 1 0 0
```

## The protocol
A connection sends one model, and then its calls. Everything is lines of text. There's no sign-in
or encryption, and nothing is saved: a model belongs to its connection, and goes when that closes.

### What a client sends
| The client sends | Meaning |
|-|-|
| `model WIDTH LENGTH BENCHES spread S mining M milling P` | This begins the upload. A model has up to 250 blocks on a side, and 250,000 in all. S is the spread, from 0.01 to 4, all round the pit on each bench that no `wall` line covers. M and P are the costs of mining and milling a tonne, up to 10,000. |
| `block X Y BENCH TONNES METAL` | This gives one block, and blocks may come in any order. Coordinates start at 0, and bench 0 is the top. Tonnes and recoverable metal are whole numbers up to 1,000,000. A block that's left out is air. |
| `wall FIRST LAST north N east E south S west W` | This sets the spread of each side of the pit on benches FIRST to LAST, both included, from 0.01 to 4. East is rising X and north is rising Y. Walls may come in any order among the blocks. FIRST can't be greater than LAST, both have to be in the model, and no bench may be covered twice. |
| `keep X Y` | The rock in this column stays in the ground, on every bench, however rich it is. The column has to be in the model. Any number of these may come in any order among the blocks and walls, and keeping a column again changes nothing. |
| `end` | This ends the upload. The server replies `ready BLOCKS`, which counts air and kept rock too. |
| `price PRICE` | This opens a call, at a price of up to 100,000 for a unit of metal. There's no need to wait for one call before opening the next. A connection may open 500. |

A line has at most 256 bytes before its LF or CR LF, and its words are separated by any spaces or tabs.
A number may have a sign and leading zeros. Prices, costs and spreads have up to two decimal places,
and nothing is ever rounded. Only they may have an exponent, or zeros past the second decimal place.

### Which pit is best
A block is milled or dumped, whichever pays, so it's worth
`max(METAL × PRICE − TONNES × P, 0) − TONNES × M`. The best pit is the one whose blocks are worth the
most together, and the smaller one if there's a tie.

Digging a block means digging its cone. Take another block on a higher bench, DX widths east or west
of it and DY north or south. Add up the spreads from that bench down to the one just above the lower
block: A for the east or west side, whichever the higher block lies toward, and B for its north or
south side. It's in the cone if `(DX / A)² + (DY / B)² ≤ 1`, so the cone's outline on each bench is
four quarters of ellipses, edge included. Air follows the same rule as rock, and every block that's
dug has its own cone dug too, even where that reaches beyond the cone that it was in.

A block that can't be dug without removing kept rock stays too. So a pit's rim may touch a kept column,
and its wall slopes away from there as usual. Only rock is kept. Air, which is a block that's left out
or has no tonnes and no metal, is still dug where a cone holds it, so a kept column's depth in an
outline can count the air above its rock.

Ground outside the model is ignored, so a single row of blocks works as a cross-section. A pit that
touches a side has no wall there, and its model should be made wider.

### Answers and errors
Calls are answered as they finish, each by `pit PRICE tonnes T value V searched N` and then its
outline. That's a line for each Y, which gives the number of benches dug at each X, air included. N
is how many blocks the other calls' pits had left to search, and is the only part that depends on
them.

Calls that are open at the same price share one search, and get the same answer. Each still counts
toward the 500. A connection searches four prices at a time, so four slow calls at different prices
may hold up a fifth.

A bad line gets `error line NUMBER: WHY` once the open calls are answered, and closes the
connection. So does input that's cut short, by ending partway through a line or before the upload's
`end`. Every line needs its newline, even the last, since `price 2` could be the start of `price 25`.
A client that finds the server full gets `error WHY`.

### Time limits
| Limit | What it applies to | What happens after it |
|-|-|-|
| 10 minutes | A client is idle, before its upload or with no call open. | It gets `error WHY`, and is disconnected. |
| 30 seconds | A client is silent partway through a line or an upload. | Its open calls are answered, and it's then treated as idle for too long. |
| 10 minutes | A client holds up its answers by not reading. | It's reset. A shorter pause loses nothing. |
| 5 seconds | A new client hasn't sent its first line. | It can lose its place to a newcomer, if the server is full. |
| About 3 seconds | Calls are open when a shutdown begins. | A connection whose calls are still open is reset. |

A call has no time limit, and a client that's waiting for an answer isn't idle. Answers that have
reached the client's machine count as read, so the ten idle minutes start when the last one gets there.

The server can't always tell a very slow reader from one that has stopped, because the client's machine
only reports what's been read in steps, of up to about 360 KB. So read at least that much in every ten
minutes, which is 600 bytes a second.

### Stopping the server
SIGTERM or Ctrl-C shuts the server down. A connection whose calls are cut off is reset, with no error
line, so that it can't be taken for one that was answered in full. Any other gets `error WHY`, unless it
has already closed its sending side.

The server carries on after SIGHUP, even if its terminal has gone. SIGKILL ends it with no warning, as
Ctrl-C does during a shutdown. A client can then only tell that it was cut off by counting its answers.

## Time and memory to plan for
On four cores, 40 prices for one ore body in 250,000 blocks take about 2 s. Ask them together on one
connection, since they took 24 s with a connection each. Other deposits can take much longer. Scattered
ore took 35 s for 500 prices, awkward walls took 97 s for eight, and a deep model took over a minute for
one. Such walls can also take over a second to accept, while other clients go on being served.

A connection has taken up to about 175 MB. The server allows for the largest model on each, so 24 GB
holds 75 of them. It's meant for one trusted team, so there's no quota, and a client that has sent its
first line never loses its place to a newcomer.

## How it works
- src/model.stet collects an upload, and makes a model of it.
- src/cone.stet says what's in a block's cone, and finds the steps from each bench that a search needs.
- src/search.stet, src/forest.stet and src/root_queues.stet find a maximum flow by Hochbaum's
  pseudoflow algorithm. To a search, kept rock costs more than any model is worth.
- src/study.stet runs a connection's searches in rounds. Between rounds it narrows each to the
  blocks between the nearest finished pits (src/bounds.stet), and keeps the flow among those.
- src/pit.stet checks each search's pit against its flow before it's sent or narrows anything.
- src/talk.stet handles a connection, by way of src/uploading.stet and then src/answering.stet.
  src/reading.stet reads its lines, and src/protocol.stet parses them and writes the replies.
- src/lifetime.stet has a connection's limits, and all the ways in which it ends.
- src/rules.stet states the rules for the proofs, and src/wire.stet what the protocol's text means.
  Most lemmas are in src/proofs/.

## What's proved, and what's tested
**Each pit is checked on every call, by a check that's proved.** The search itself isn't proved, so each pit that it
finds is checked before it's sent. If one failed, its connection would be dropped and the fault logged.
A pit that passes is proved to keep these rules, for the model that its own connection uploaded:
- Every block in a dug block's cone is dug, by the model's walls.
- It digs no rock in a column that the upload kept.
- No set of blocks that keeps those two rules is worth more, or is worth the same with fewer blocks.
- It contains the pit of every lower price.
- It's the only possible pit for its price, so other calls can't change it.
- Making walls flatter, with nothing else changed, never gives a pit that's worth more.
- It makes a profit, unless it's empty.

**These are proved:**
- No pit is sent that breaks any of those rules.
- A model that's accepted is the one that was uploaded, in whatever order its lines came and however
  its bytes were split. It has the size, costs, blocks, walls and kept columns that were sent, and no
  others. Blocks that were left out are air, and benches with no `wall` have the `model` line's spread.
- The test of whether a block is in a cone is exact, and can't overflow with any walls.
- A valid line is read as the numbers that it spells, and any other line is refused without a panic.
- The checks on an upload's lines refuse just these: a block, wall or kept column that's outside the
  model, a block that was given before, and a wall that shares a bench with an earlier one. That
  nothing else turns a valid upload away is only tested.
- A valid call is refused only if it comes after the 500th.
- A pit's value and tonnage are the exact sums over the blocks inside its outline, and can't overflow.
- A reply spells out its pit's price, tonnage, value and depths exactly.
- After the upload, no line that's been read is skipped, changed or acted on twice.
- No input is thrown away unread until the connection is closing, and no line is read after that.
- Each price that's accepted opens one call, and no call is answered twice or at another price.
- A connection never runs two searches at once for one price, and a pit that's found answers all of its
  open calls at that price.
- A connection's open calls are all answered before it ends, unless it's broken off. That happens if
  the client is lost or holds up its answers for ten minutes, if a shutdown runs out of time, or at a
  resource limit or a panic.
- Replies that are ready are sent before any more searching is done.
- Searching stops, after the round that's under way, once a connection is known to be reset. An
  ordinary close isn't a reset, so searches can go on after one.

**The proofs have limits.** They cover the server from the bytes that it has read to the bytes that it
hands over to be sent, and rely on Stet's libraries for lines and numbers. "Valid" means within the
limits that are written in the code. The proofs don't say that an answer ever comes, or how soon. Nor
do they say that a connection is broken off only for the reasons above, or that `searched` is right.

**These are only tested:**
- Searches finish and pass the check. They're compared with trying every set of blocks, and with the
  graph library's maximum flow, with and without walls and kept columns.
- Finished pits really do shrink the other searches, and repeating an open price delays no other search.
- Other clients are answered within a quarter of a second while a model is accepted. test/delays.stet
  times that on the built server.
- The limits on numbers and lines are as documented.
- The calls' bytes are cut into the right lines, however they were split.
- A lost client's place goes to the next, and a search's memory is in proportion to its blocks.
- Walls and kept columns leave a connection enough memory. test/run.stet sends the costliest walls that
  were found, and keeps every column of the widest model.
- Error messages and their line numbers are right, even for input that's cut short at any byte.
- The time limits hold, on a simulated clock.
- Shorter pauses in reading lose nothing, however the input ends. slow/pauses.stet also tries them on
  the real clock, and is run by hand.
- A full server, SIGHUP, and a shutdown with calls or an upload open are handled as described.
  test/shutdown.stet also stops the built server, and closes its terminal, in the middle of its work.
- The largest numbers don't overflow in a search or in its flow's check, which is also checked at run
  time. test/run.stet sends them, and the largest models, through the built server.

Other times, and a connection's peak memory, were only measured by hand. `stet prove` checks the proofs,
and `stet test --scripts` runs the tests.
