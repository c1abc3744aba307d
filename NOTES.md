# Notes

## Open questions
There are none.

## Rules that must always hold
1. A query returns exactly the records that a plain scan would have at one moment during it, between
   whole updates, whatever other queries are doing, and whether or not its pieces are resting.
2. Partitioning never loses or duplicates a record.
3. A piece below the minimum size is never split.
4. A query that holds a piece's latch to write holds it alone. Its waiters may copy records into the
   new parts for it, but only it replaces the piece.
5. Queries that need only pieces that are already separated never wait for one another.
6. No query waits forever, even if another is canceled or stopped while it has a latch.
7. A stopped crack never keeps later queries from being answered. Its piece rests, and they scan it.
8. No piece rests forever. With enough queries that are allowed to finish, it's cracked.
9. An accepted update takes effect at one moment during its call. It's never lost or applied twice,
   whatever is cracked or stopped around it.
10. An update that's refused, or fails because it's canceled, leaves no trace and uses up no
    numbers. One that's stopped has happened whole or not at all. None of them holds anyone up
    afterward.
11. A record's number never changes, and is never given to another record.
12. A steady stream of updates can't keep a query from finishing, nor the reverse.
13. An update cracks nothing, undoes no cracking, and doesn't begin, shorten or end a rest.
14. A tally is a query, so the rules above hold for it too. It returns exactly the counts that a
    plain scan would, and all of them are for the same moment.
15. A refused tally leaves the index as it was.
16. An update that has taken effect is never reported as having had none.
17. A call that's only waiting, on a thread that's busy with something else, doesn't hold up calls
    on other threads. An update may give way to it for 10 ms, to tell that thread from a free one.
18. A steady stream of other calls never starves one whose own thread is free.
19. Cracks aside, a list needs only its answer's memory and a few megabytes more, however many
    records have left its range. An answer holds memory in proportion to its length.

## Other rules
- The minimum size is about the piece that's split. Its parts may be smaller, and usually are.
- Only writers make a crowd, or a steady stream of readers could keep a piece from ever being split.
- A range whose low bound is above its high bound is empty, and isn't an error.
- The pieces are those of the column as it was indexed. A piece's size and span count its records
  that have since been moved or dropped, and none that were added or moved in. So an index that
  began empty has no pieces, and one that has become empty keeps those that it had.
- A piece's moved and dropped records count toward the minimum size too. So it may be split though
  fewer than the minimum of its records still exist.
- One of the column's records that's moved or dropped needn't give its memory back. Memory depends
  on the column and on how today's records differ from it, however many changes led there.
- An accepted update is a side effect even if its changes cancel out, as a move to the same key
  does.
- An empty update succeeds at once, even in a task that's canceled.
- A bound that falls between two pieces, or outside all the keys, cracks nothing. No piece is empty.
- A query that skips a crowded piece still waits for the writers ahead of it before it scans. But
  while a piece rests, or the first in its line has yet to take the latch and nobody is cracking it,
  waiting writers make no crowd and nobody waits for them.
- Nothing is partitioned until a query asks.
- A crack also cuts at even steps through the piece's keys, unless the piece has few records. So it
  may make about a thousand parts, and queries in ascending or descending order get quicker too.
- A query that's waiting behind a crack of over 65,536 records spends its own CPU time helping.
- A rest's scans go to the first queries that ask, whether or not they were waiting.
- A query counts toward a rest when it's given the piece to scan. One that's canceled or stopped
  before then doesn't count, and nor does one that had already skipped the piece as crowded.
- A tally's edges are checked before anything else, so bad ones are refused even in a task that's
  canceled.
- A tally cracks at its edges from the lowest up. One that fails or is stopped partway keeps the
  cracks that it has finished.
- One more edge never makes a tally's scan cost much more, and 100 edges take at most twice as long
  as 64 that are spread the same way.
- A tally that finds a piece crowded or resting scans it for all of its edges there. That's one
  skipped crack, and at most one query toward the rest.
