# Notes

## Open questions
None.

## Rules that must always hold
1. A query returns exactly the records that a plain scan would, whatever other queries are doing,
   and whether or not its pieces are resting.
2. Partitioning never loses or duplicates a record.
3. A piece below the minimum size is never split.
4. A query that holds a piece's latch to write holds it alone. Its waiters may copy records into the
   new parts for it, but only it replaces the piece.
5. Queries that need only pieces that are already separated never wait for one another.
6. No query waits forever, even if another is canceled or stopped while it has a latch.
7. A stopped crack never keeps later queries from being answered. Its piece rests, and they scan it.
8. No piece rests forever. With enough queries that are allowed to finish, it's cracked.

## Other rules
- The minimum size is about the piece that's split. Its parts may be smaller, and usually are.
- Only writers make a crowd, or a steady stream of readers could keep a piece from ever being split.
- A range whose low bound is above its high bound is empty, and isn't an error.
- A column can't be changed once it's indexed.
- A bound that falls between two pieces, or outside all the keys, cracks nothing. No piece is empty.
- A query that skips a crowded piece still waits for the writers ahead of it before it scans.
- Nothing is partitioned until a query asks.
- A crack also cuts at even steps through the piece's keys, unless the piece has few records. So it
  may make about a thousand parts, and queries in ascending or descending order get quicker too.
- A query that's waiting behind a crack of over 65,536 records spends its own CPU time helping.
- A query counts toward a rest when it's given the piece to scan. One that's canceled or stopped
  before then doesn't count, and nor does one that had already skipped the piece as crowded.
