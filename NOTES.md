# Notes

## Open questions
- SPEC.md doesn't say what happens when a query's limit on CPU time or memory is too tight for a
  crack. Here the query is stopped, and the next one starts the same crack again, so none may ever
  be answered, even if a plain scan would fit. The next one could scan instead, but then a single
  stop would leave a piece slow until some rule let it be cracked again.
- SPEC.md doesn't say what a range's ends mean. Both are included, as in SQL's BETWEEN.
- "Pieces below the minimum size are never split" is read as a rule about the piece that's split.
  Its parts may be smaller than the minimum, and usually are.
- SPEC.md doesn't say how many parts a partition makes. Here a query cuts a piece at its bound, and
  also in up to about a thousand other places. Nothing is partitioned until a query asks.
- SPEC.md doesn't say when a piece is crowded. Here it is when `crowd_size` queries are already
  partitioning it or waiting to. Readers don't count, or a steady stream of them could keep a piece
  from ever being split.

## Rules that must always hold
1. A query returns exactly the records that a plain scan would, whatever other queries are doing.
2. Partitioning never loses or duplicates a record.
3. A piece below the minimum size is never split.
4. A query that holds a piece's latch to write holds it alone. Its waiters may copy records into the
   new parts for it, but only it replaces the piece.
5. Queries that need only pieces that are already separated never wait for one another.
6. No query waits forever, even if another is canceled or stopped while it has a latch.

## Other rules
- A range whose low bound is above its high bound is empty, and isn't an error.
- A column can't be changed once it's indexed.
- A bound that falls between two pieces, or outside all the keys, cracks nothing. No piece is empty.
- A query that skips a crowded piece still waits for the writers ahead of it before it scans.
- A crack also cuts at even steps through the piece's keys, unless the piece has few records. So one
  query may add hundreds of pieces, and queries in ascending or descending order get quicker too.
- A query that's waiting behind a crack of over 65,536 records spends its own CPU time helping.
