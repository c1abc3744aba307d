# cracking
An index that its queries build. Give it a column of whole numbers, and ask range questions from as
many threads as you like. Each query partitions, or *cracks*, the pieces of the array that contain
its two bounds, so the array sorts itself where people look, and later queries touch less.

## Using it
Add the package with `stet add PATH/TO/THIS/FOLDER campus/cracking`. Queries sometimes wait for one
another, so its entry in your package.stet needs the line `may use tasks` below it.

```stet
import campus/cracking
import cores

// One port for each column. `locked` lets every core share it.
locked port Grades = cracking.Index

fn main() {
  with Grades = cracking.new([71, 95, 58, 88]) {
    counts = cores.map([50, 70, 90], low => cracking.count(Grades, low, 100))
    Console.print("{counts}")  // [4, 3, 1]
    Console.print("{cracking.records(Grades, 88, 95).sorted()}")  // [1, 3]
  }
}
```

| Call | What it does |
|-|-|
| `cracking.new(column, options)` | Makes an index in which record `i` has the key `column[i]`. It fails beyond 2^32 records. |
| `cracking.count(Port, low, high)` | Counts the records whose keys are from `low` to `high`, including both. |
| `cracking.records(Port, low, high)` | Returns those records' numbers, in no particular order. |
| `Port.stats()` | Counts the records, the pieces, and the cracks that were skipped. |

A query fails only if its task is canceled or runs out of time while it waits for a latch. The
options may be left out, or given as in `cracking.Options { min_piece_size: 64 }`.

| Option | Default | Meaning |
|-|-|-|
| `min_piece_size` | 512 | A piece with fewer records is scanned, and never split. |
| `crowd_size` | 2 | A query that finds this many others cracking a piece, or waiting to, scans it instead. |

In the demo, four analysts query three million made-up enrollments:

    stet build demo/main.stet -o tmp/demo && tmp/demo

## How it works
- A **piece** (piece.stet) has the records of one span of keys, in no order. A crack (partition.stet)
  makes two new pieces, so a query that's stopped partway, as by a server's CPU limit, loses nothing.
- The **directory** (directory.stet) has the pieces in order, with their positions. Counting the
  records between two cuts is a subtraction.
- Each piece has its own reader-writer **latch** (latch.stet), which serves queries in order. A query
  (query.stet) takes it to write if it will crack the piece, and to read if it will scan it. When a
  piece splits, its waiters look up their bounds again.
- Only the pieces at a query's bounds are latched, one at a time. Those between are read as they
  stand, and so is one that's too small ever to have a writer.
- The port's lock (index.stet) is held only to find pieces and to record latches and splits, and
  lookups share it. Scanning and cracking happen outside it.

## Speed
These are rough times for ten million random keys on a four-core Xeon, where each query matches about
10,000 records. Each is the time that passed, divided by the number of queries. To measure your own,
run `stet build bench/main.stet -o tmp/bench && tmp/bench`.

| Queries | 1 thread | 4 threads |
|-|-:|-:|
| A plain scan | 12 ms | 3 ms |
| Counts 1 to 4 | 55 ms | 50 ms |
| Counts 5 to 100 | 2.4 ms | 1.3 ms |
| Counts 101 to 1,000 | 180 us | 65 us |
| Counts 1,001 to 10,000 | 24 us | 10 us |
| Counts after 100,000 | 3 us | 0.8 us |
| Record numbers after that | 16 us | 4 us |

An index takes 12 bytes a record, and a piece needs as much again while it's being cracked.

## What's proved
- Cracking a piece never loses or duplicates a record, and puts each on the right side, with its key.
- Scanning a piece gives just the count, or the records, that a plain scan of it would.
- Pieces never overlap, and the piece that a bound falls inside is always found. A count between two
  cuts is what scanning every piece would give.
- No query is granted the latch to write a piece that's below the minimum size.
- Only readers share a latch, a reader waits only if a writer is ahead of it, and a query joins the
  line at its end.

Each split checks, as it runs, that its halves have the span and the size of the piece they replace.

The rest is only tested: that a whole query puts those steps together to agree with a plain scan, and
cracks only under the write latch; that waiters recheck; that crowded pieces are skipped; that
separated pieces are read without waiting; and that no query waits forever. The tests use generated
queries, simulated races, and eight real threads on five million records.
