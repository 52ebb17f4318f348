# Notes

## Rules that must always hold
1. No pit digs a block without digging every block in its cone, by the walls that I uploaded, in
   whatever order I sent them. That has no exception, so there's no sheer face beside a kept column.
2. No pit that could be dug is worth more than the one I'm given. If another is worth the same, mine
   is the smaller.
3. A higher price's pit contains every lower price's pit.
4. A pit's value and tonnage are the exact sums over the blocks inside its outline.
5. My other calls can make an answer come sooner, but never change it.
6. Each call that I open is answered once, from my own model, however often I repeat its price.
7. If my input is cut short, I'm told so, and the part of a line that arrived is never acted on.
8. Making a wall flatter never makes the pit at any price worth more.
9. No walls that are allowed overflow a number, or run my connection out of memory.
10. No pit, at any price, digs rock in a column that I kept.
11. A pause of under ten minutes in my reading loses me neither an answer nor my model. Answers that
    have reached my machine count as read, so my ten idle minutes start when the last one gets there.

## Other rules
- A client may close its sending side after its last call. It still gets every answer, and keeps its
  place until its machine has received the last one. An ordinary close looks the same to the server, so
  searches then go on until the next answer or TCP keepalive shows that the client has gone.
- A client that closes without having sent anything gets no reply.
- A line that's blank or misspelled, or is of a kind that can't come at that point, gets an error that
  gives the form of each line that could have.
- The answers to calls that shared a search are sent one after another, with no others between them.
