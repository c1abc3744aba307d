# cracking
An index that its queries build. Give it a column of whole numbers, and ask range questions from as
many threads as you like. Each query partitions, or *cracks*, the pieces of the array that contain
its two bounds, so the array sorts itself where people look, and later queries touch less.

## Using it
Add the package with `stet add PATH/TO/THIS/FOLDER campus/cracking`. Queries sometimes wait for one
another, so its entry in your package.stet needs the line `may use tasks` below it.

```stet
import campus/cracking
import cores

// One port for each column. `locked` lets every core share it.
locked port Grades = cracking.Index

fn main() {
  with Grades = cracking.new([71, 95, 58, 88]) {
    counts = cores.map([50, 70, 90], low => cracking.count(Grades, low, 100))
    Console.print("{counts}")  // [4, 3, 1]
    Console.print("{cracking.records(Grades, 88, 95).sorted()}")  // [1, 3]
  }
}
```

| Call | What it does |
|-|-|
| `cracking.new(column, options)` | Makes an index in which record `i` has the key `column[i]`. It fails beyond 2^32 records. |
| `cracking.count(Port, low, high)` | Counts the records whose keys are from `low` to `high`, including both. |
| `cracking.records(Port, low, high)` | Returns those records' numbers, in no particular order. |
| `Port.stats()` | Counts the records, the pieces, and the cracks that were skipped. |

A query fails only if its task is canceled or runs out of time while it waits for a latch. The
options may be left out, or given as in `cracking.Options { min_piece_size: 64 }`.

| Option | Default | Meaning |
|-|-|-|
| `min_piece_size` | 512 | A piece with fewer records is scanned, and never split. |
| `crowd_size` | 2 | A query that finds this many others cracking a piece, or waiting to, scans it instead. |

In the demo, four analysts query three million made-up enrollments:

    stet build demo/main.stet -o tmp/demo && tmp/demo

## How it works
- A **piece** (piece.stet) has the records of one span of keys, in no order. `new` makes a single
  piece, and sorts nothing. Keys and record numbers are kept in **runs** (run.stet), each packed as
  narrowly as its span allows (packed.stet).
- A **crack** (partition.stet) cuts a piece at the query's bound, and in the same pass at even steps
  through its keys (plan.stet). So two cracks usually take ten million records down to pieces below
  the minimum size. A crack makes new pieces, so a query that's stopped partway, as by a server's CPU
  limit, loses nothing.
- Neighboring pieces below the minimum size share a **shelf** (shelf.stet), where a shift finds each.
- The **directory** (directory.stet) has the pieces and shelves, or *sections*, in order, with their
  positions. Counting the records between two cuts is a subtraction.
- Each piece that can be split has its own reader-writer **latch** (latch.stet), which serves queries
  in order. A query (query.stet) takes it to write if it will crack the piece, and to read if it will
  scan it. When a piece splits, its waiters look up their bounds again.
- Queries that wait for a large crack do some of its work (teamwork.stet). `new`, and a large crack
  that nobody is waiting for, use any cores that are idle.
- Only the pieces at a query's bounds are latched, one at a time. Those between are read as they
  stand, and so is one that's too small ever to have a writer.
- The port's lock (index.stet) is held to find pieces, to record latches and splits, and to count in
  pieces that are too small to split, if the minimum size is at most 2,048. Lookups and those counts
  share it. Cracking, and all other scanning, happen outside it.

## Speed
These are rough times on a shared four-core Xeon, where they drift by a quarter. To measure your own,
build one of the programs in bench/, as in `stet build bench/main.stet -o tmp/bench && tmp/bench`.

bench/enrollments.stet makes an index on ten million records, and asks it 20,000 mixed questions.
For fees and grades, most of the time goes to writing out the record numbers of common keys.

| Column | Asked by 1 thread | By 4 threads |
|-|-:|-:|
| Student numbers | 130 ms | 50 ms |
| Enrollment times | 100 ms | 35 ms |
| Fees | 300 ms | 100 ms |
| Grades | 140 ms | 50 ms |

bench/main.stet has ten million random keys, and each query matches about 10,000 records. Each figure
is the time that passed, divided by the number of queries.

| Queries | 1 thread | 4 threads |
|-|-:|-:|
| A plain scan | 7 ms | 2 ms |
| Counts 1 to 4 | 10 ms | 5 ms |
| Counts 5 to 100 | 310 us | 120 us |
| Counts 101 to 1,000 | 65 us | 18 us |
| Counts 1,001 to 10,000 | 1 us | 0.2 us |
| Counts after 100,000 | 0.6 us | 0.15 us |
| Record numbers after that | 5 us | 1 us |

By its layout, a well-used index takes about 2 bytes a record for grades, 3 for fees, 5 for student
numbers, 6 for times, and 12 if keys need all 64 bits. It doesn't keep the column. While a piece is
being cracked, both it and its parts are in memory, so bench/enrollments.stet peaks at about 135 MB
beyond its column.

## What's proved
- The directory's sections never overlap, and the one whose span a bound falls inside is always found.
  A count between two cuts is the total size of the sections between them.
- No query is granted the latch to write a piece whose recorded size is below the minimum.
- Only readers share a latch, a reader waits only if a writer is ahead of it, and a query joins the
  line at its end.

Each split checks, as it runs, that its parts have the span and the size of the piece they replace.

These are stated as claims, but only tested:
- Cracking a piece never loses or duplicates a record, and puts each in the right part, with its key.
- A section's span and size are true of the records that it holds.
- Scanning a section, or counting a range in the directory, gives just what a plain scan would.

The rest is only tested too: that a whole query puts those steps together to agree with a plain scan,
and splits a piece only under the write latch; that waiters recheck; that crowded pieces are skipped;
that separated pieces are read without waiting; that a slow helper does no harm; and that no query
waits forever. The tests use generated queries, simulated races, and eight real threads on up to five
million records.
