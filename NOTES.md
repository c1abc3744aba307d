# Notes

## Open questions
May the port parameter of `count`, `records`, `tally` and `update` be renamed from `column` to
`index`? In `new`, `column` is a list of keys, so the word means two things. But a caller may write
`cracking.count(column: Grades, …)` or `cracking.new(column: keys)`, and renaming either would stop
that from building. Callers' programs have to build unchanged, so both names stay for now.

## Rules that must always hold
1. A query, whether it's a count, a list or a tally, returns exactly what a plain scan would have at
   one moment during it, between whole updates. That's so whatever other queries are doing, and
   whether or not its pieces are resting. All of a tally's counts are for the same moment.
2. Partitioning never loses or duplicates a record.
3. A piece below the minimum size is never split.
4. A query that holds a piece's latch to write holds it alone. Its waiters may copy records into the
   new parts for it, but only it replaces the piece.
5. Queries that need only pieces that are already separated never wait for one another.
6. No call waits forever. A steady stream of queries or updates never starves a call whose own
   thread is free. One that's refused, canceled or stopped holds nobody up afterward, even if it had
   a latch or a turn. One that's only waiting, on a thread that's busy with something else, doesn't
   hold up other threads' calls, except that an update may give way to it for 10 ms.
7. A stopped crack never keeps later queries from being answered. Its piece rests, and they scan it.
   No piece rests forever: with enough queries that are allowed to finish, it's cracked.
8. An accepted update takes effect at one moment during its call. It's never lost or applied twice,
   whatever is cracked or stopped around it, and it's never reported as having had no effect. One
   that's stopped has happened whole or not at all.
9. A refused tally or update leaves the index as it was, and uses up no record numbers. So does an
   update that fails because it's canceled.
10. A record's number never changes, and is never given to another record.
11. An update cracks nothing, undoes no cracking, and doesn't begin, shorten or end a rest.
12. Cracks aside, a list needs only its answer's memory and a few megabytes more, however many
    records have left its range. An answer holds memory in proportion to its length.

## Other rules
- The minimum size is about the piece that's split. Its parts may be smaller, and usually are.
- The pieces are those of the column as it was indexed. A piece's span and size, which is what the
  minimum is compared with, count its records that have since been moved or dropped, and none that
  were added or moved in. So an index that began empty has no pieces, and one that has become empty
  keeps those that it had, and may still split them.
- A bound that falls between two pieces, or outside all the keys, cracks nothing. No piece is empty.
- A crack may make about a thousand parts, so queries in ascending or descending order get quicker
  too. A piece that has few records is cut only at the query's bound.
- Only writers make a crowd, or a steady stream of readers could keep a piece from ever being split.
- A query that skips a crowded piece still waits for the writers ahead of it before it scans. But
  while a piece rests, or the first in its line has yet to take the latch and nobody is cracking it,
  waiting writers make no crowd and nobody waits for them.
- A rest's scans go to the first queries that ask, whether or not they were waiting. A query counts
  when it's given the piece to scan. One that's canceled or stopped before then doesn't count, and
  nor does one that had already skipped the piece as crowded.
- A tally's edges are checked before anything else, so bad ones are refused even in a task that's
  canceled.
- A tally cracks at its edges from the lowest up, and one that fails partway keeps those cracks. If
  it finds a piece crowded, that's one skipped crack, however many of its edges are there.
- One more edge never makes a tally's scan cost much more, and 100 edges take at most twice as long
  as 64 that are spread the same way.
