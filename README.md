# cracking
An index that its queries build. Give it a column of whole numbers, and ask range questions from as
many threads as you like. Each query partitions, or *cracks*, the pieces of the array that contain
its two bounds, so the array sorts itself where people look, and later queries touch less. Records
can be added, moved and dropped meanwhile, and no cracking is lost.

## Using it
Add the package with `stet add PATH/TO/THIS/FOLDER campus/cracking`. Calls sometimes wait for one
another, so its entry in your package.stet needs the line `may use tasks` below it.

```stet
import campus/cracking
import cores

// One port for each column. `locked` lets every core share it.
locked port Grades = cracking.Index

fn main() {
  with Grades = cracking.new([71, 95, 58, 88]) {
    counts = cores.map([50, 70, 90], low => cracking.count(Grades, low, 100))
    Console.print("{counts}")  // [4, 3, 1]
    Console.print("{cracking.records(Grades, 88, 95).sorted()}")  // [1, 3]

    // How many earned an F, a D, a C, a B and an A.
    Console.print("{cracking.tally(Grades, [60, 70, 80, 90])}")  // [1, 0, 1, 1, 1]

    // Add a record with the key 90, move record 2 from 58 to 85, and drop record 1, which has 95.
    added = cracking.update(Grades, [:add(90), :move(2, 58, 85), :drop(1, 95)])
    Console.print("{added}")  // [4]
    Console.print("{cracking.records(Grades, 85, 100).sorted()}")  // [2, 3, 4]
  }
}
```

| Call | What it does |
|-|-|
| `cracking.new(column, options)` | Makes an index in which record `i` has the key `column[i]`. It fails beyond 2^32 records. |
| `cracking.count(Port, low, high)` | Counts the records whose keys are from `low` to `high`, including both. |
| `cracking.records(Port, low, high)` | Returns those records' numbers, in no particular order. |
| `cracking.tally(Port, edges)` | Counts the records in each band of keys that the edges mark off. |
| `cracking.update(Port, changes)` | Makes all of the changes or none, and returns the added records' numbers, in order. |
| `Port.stats()` | Counts the records that exist now, the pieces, and the cracks that were skipped. |

Counts, lists and tallies are all *queries*. Unless it's a tally that's refused, a query fails only
if its task is canceled or runs out of time while it waits for a latch. The options may be left out,
or given as in `cracking.Options { min_piece_size: 64 }`.

| Option | Default | Meaning |
|-|-|-|
| `min_piece_size` | 512 | A piece with fewer records is scanned, and never split. |
| `crowd_size` | 2 | A query that finds this many others cracking a piece, or waiting to, scans it instead. |

Cracks aside, a list needs only its answer's memory and at most about 6 MB more, and an answer
that's kept holds memory in proportion to its length. A list does take time for the column's records
that have left its range.

In the demo, four analysts query three million made-up enrollments:

    stet build demo/main.stet -o tmp/demo && tmp/demo

### Tallies
A tally's edges are any Ints, in rising order, and it returns one more count than there are edges.
The first is of the keys below the first edge. Each other one is of the keys from an edge up to the
next, leaving the next out, and the last has every key from the last edge upward. So in the example,
a 90 is an A and an 89 is a B. With no edges, there's a single count of all the records.

If an edge isn't greater than the one before it, the call fails with a `cracking.EdgeOutOfOrder`,
and leaves the index as it was. That has the first such edge's `position`, from 0.

A tally cracks at its edges as a count does at its bounds. All of its counts are for one moment, so
they add up to the number of records, whatever updates are going on.

### Updates
An update is a list of `cracking.Change`s. They apply in order, so one may move or drop a record
that an earlier one added or moved.

| Change | What it does |
|-|-|
| `:add(key)` | Adds a record. It gets the next number, starting from the column's length. Numbers never change, and are never reused. |
| `:move(record, from, to)` | Gives a record whose key is now `from` the key `to`, which may be the same. |
| `:drop(record, key)` | Drops a record whose key is now `key`. |

If a change can't be made, the call fails with a `cracking.Refusal`. That has the first bad change's
`position`, from 0, and a `reason`: `:no_such_record` if no record has that number and that key, or
`:out_of_numbers` if it would need a number beyond 2^32 − 1. The call also fails, with a
`tasks.CancelReason`, if its task is canceled or runs out of time before its turn. Either way it has
changed nothing, and used up no numbers. One that's stopped by a limit has happened whole or not at
all, and holds nobody up.

An update that takes effect counts as a *side effect* from that moment, even if it's stopped before
it returns. So `backoff.retry` doesn't repeat the attempt that made it, and a `tasks.StopReport` has
`had_side_effect` set. Queries don't count, and nor do updates that are empty, refused or canceled.

Each update takes effect at one moment during its call, and each query answers for one moment during
its own. Updates take turns with one another, but queries go on while one is worked out, and it
never waits for a crack. It cracks nothing, and leaves pieces and rests as they are.

A turn goes to whichever update asks while it's free, so one that's waiting on a busy thread is
passed over. But once 1,024 changes have passed the update that has waited longest, the others give
way to it, and so does any larger update. If it hasn't come in 10 ms, they go on without it until
its thread runs it again.

### Under a limit on CPU time or memory
The first crack costs several plain scans, and a second copy of the index, so a limit may fit a scan
and not a crack. If a query is stopped after it's given a piece to crack, and before that crack is
done, no records are harmed, and the piece **rests**:
- The next 16 queries that would have cracked it scan it instead, whatever their own limits. That
  includes any that were already waiting to, if their threads run them in time. They don't wait for
  one another.
- Then queries crack it as usual. If its crack is stopped again, it rests for 32 queries, then for
  64, doubling each time.
- A query counts once toward the rest, however many of its bounds or edges are in the piece, and
  even if it's stopped during its scan. Each such scan adds one to `skipped_cracks`.
- Other pieces crack as usual, and once the piece is cracked, its parts start afresh.
- A query that's canceled or stopped while it only waits, helps or scans doesn't begin a rest, or
  make one longer.

A tight limit can still stop these queries:
- **One that cracks.** That's the first to have a bound in a piece that's too large for its limit,
  and the first after each rest: the 1st, 18th, 51st, 116th and so on, for each such piece.
- **One that helps.** A query that's waiting behind a large crack does some of its work, at its own
  expense. So it can be stopped along with that crack, as often happens under a limit on CPU time.
- **A tally whose cracks add up.** Each may fit the limit though all of them together don't. It
  keeps those that it finished, so asking again gets further.
- **One whose scan or answer doesn't fit,** such as a list of millions of records. A tally with
  dozens of edges in a resting piece takes more CPU time to scan it than a crack would. The first
  query after a stopped crack also frees that crack's memory, which can take as long as a scan.

A stopped query can be asked again at once, and will scan any piece that's resting.

A very large index has two more limits:
- A huge crack in `tasks.isolated` can pause other threads' calls for tens of milliseconds. On 100
  million records, that was 50 to 85 ms.
- Under a server's default limits, of 250 ms and 256 MB, fifty million records may never be cracked,
  and queries then go on scanning. One count with no limit, before serving, cured that on a column
  of evenly spread keys.

## How it works
- A **piece** (piece.stet) has the records of one span of keys, in no order. `new` makes a single
  piece, and sorts nothing. Keys and record numbers are kept in **runs** (run.stet), each packed as
  narrowly as its span allows (packed.stet).
- A **crack** (partition.stet) cuts a piece at the query's bound, and in the same pass at even steps
  through its keys (plan.stet). So two cracks usually take ten million records down to pieces below
  the minimum size. A crack makes new pieces, so a query that's stopped partway, as by a server's
  CPU limit, leaves the old piece whole.
- Neighboring pieces below the minimum size share a **shelf** (shelf.stet), where a shift finds
  each.
- The **directory** (directory.stet) has the pieces and shelves, or *sections*, in order, with their
  positions. Counting the records between two cuts is a subtraction.
- Each piece that can be split has its own reader-writer **latch** (latch.stet). A query
  (query.stet) takes it to write if it will crack the piece, and to read if it will scan it. It's
  never handed to a waiter, whose thread may be busy, so whoever asks first gets a free one. When a
  piece splits, its waiters look up their bounds again. The latch also keeps the piece's rest,
  during which it serves writers as readers.
- Queries that wait for a large crack do some of its work (teamwork.stet). `new`, and a large crack
  that nobody is waiting for, use any cores that are idle.
- Only the pieces at a query's bounds are latched, one at a time. Those between are read as they
  stand, and so is one that's too small ever to have a writer.
- A tally finds how many of the column's records are below each edge, and subtracts. It scans a
  piece that it leaves unsplit for all of its edges there at once. That's a vector scan for each
  edge if they're few, a search for each key if they're many, and some of each in between.
- The pieces always hold the column as it was indexed. Updates go in the **delta** (delta.stet),
  which has the column's records that are gone, and today's records that the column lacks. Each of
  those sets is a balanced tree of runs (record_set.stet), whose versions share their nodes.
- An update finds the records that it names by key, and then by number, since a piece keeps its
  records in that order. In its turn (turns.stet) it makes a new delta, and swaps that in. A query
  reads the delta once, and corrects the column's answer by it. A list does that as it goes, passing
  one run at a time through a **sieve** (sieve.stet) of the numbers that are gone.
- The port's lock (index.stet) is held to find pieces, to record latches, splits, turns and new
  deltas, and to count in the delta and in pieces that are too small to split, if the minimum size
  is at most 2,048. Lookups and those counts share it. Cracking, making a delta, and all other
  scanning happen outside it.

## Speed
These are rough times on a shared four-core Xeon, where they drift by a quarter. To measure your
own, build one of the programs in bench/, as in `stet build bench/main.stet -o tmp/bench &&
tmp/bench`.

bench/enrollments.stet makes an index on ten million records, and asks it 20,000 mixed questions.
For fees and grades, most of the time goes to writing out the record numbers of common keys.

| Column | Asked by 1 thread | By 4 threads |
|-|-:|-:|
| Student numbers | 130 ms | 50 ms |
| Enrollment times | 100 ms | 35 ms |
| Fees | 300 ms | 100 ms |
| Grades | 140 ms | 50 ms |

bench/main.stet has ten million random keys, and each query matches about 10,000 records. Each
figure is the time that passed, divided by the number of queries.

| Queries | 1 thread | 4 threads |
|-|-:|-:|
| A plain scan | 7 ms | 2 ms |
| Counts 1 to 4 | 10 ms | 5 ms |
| Counts 5 to 100 | 310 us | 120 us |
| Counts 101 to 1,000 | 65 us | 18 us |
| Counts 1,001 to 10,000 | 1 us | 0.2 us |
| Counts after 100,000 | 0.6 us | 0.15 us |
| Record numbers after that | 5 us | 1 us |

By its layout, a well-used index takes about 2 bytes a record for grades, 3 for fees, 5 for student
numbers, 6 for times, and 12 if keys need all 64 bits. It doesn't keep the column. While a piece is
being cracked, both it and its parts are in memory, so bench/enrollments.stet peaks at about 135 MB
beyond its column.

### The cost of tallies
bench/tallies.stet has ten million random keys, which here are below two million.

| A tally | Takes |
|-|-:|
| With 100 edges, on a new index | 70 ms |
| The same on a well-used index | 40 us |
| The same after a million moves | 140 us |
| With 10 edges in a piece of all the records, which is resting, crowded or below the minimum | 14 ms |
| The same with 64 edges | 45 ms |
| The same with 100 | 65 ms |
| The same with 1,000 | 70 ms |
| The same with 100,000 | 0.2 s |

### The cost of updates
bench/updates.stet has ten million random keys. Its changes are adds, moves and drops in equal
shares, unless the row says otherwise. It runs on one thread, where a plain scan takes about 6 ms.

| | 100 distinct keys | 2 million |
|-|-:|-:|
| 10,000 changes on an uncracked index, singly or in one update | 17 ms | 18 ms |
| The same on a well-used index | 27 ms | 22 ms |
| A million changes, singly | 3 s | 3.5 s |
| A million adds above the greatest key, singly | 0.9 s | 1 s |
| A count of any width, on a well-used index with no changes | 0.03 us | 0.4 us |
| The same after the million changes | 0.4 us | 1.6 us |
| The same after the million adds | 0.4 us | 0.8 us |
| A list of 100,000 or 10,000 records, with no changes | 23 us | 6 us |
| The same after the million changes | 250 us | 55 us |

A thousand counts on a new index take about 60 ms, with or without a regrade before every tenth.

Updates from several threads wait for one another's turns, so 10,000 single adds from four threads
take 30 ms. On four cores, they take 0.15 s with four threads updating and four counting, 0.3 s with
eight of each, and 0.8 s with sixteen.

Memory depends on how today's records differ from the column, and not on how they came to:

| A record that | Takes about |
|-|-|
| Was added, however often it has moved | 10 bytes, and none once it's dropped |
| Is the column's, and has moved, however often | 25 bytes more, and none once it's back at its first key |
| Is the column's, and was dropped | 10 bytes more, since it also keeps its place in its piece |

So dropping all ten million of a column's records takes an index from 40 MB to about 120 MB. To get
that back, make a new index. An update of a few changes needs less than 1 MB while it runs.

## What's proved
The proofs are about the code that runs, including its vector loops. They cover calls that return,
and don't rule out a panic or an endless wait.

**The index** keeps these true after any sequence of calls, from any threads:
- Its sections hold each of the column's records exactly once, with the key that it was indexed
  with, in the one section whose span has that key. A search finds a record there just if the column
  has it.
- Cracking a piece never loses or duplicates a record, whichever queries dealt its batches. It
  leaves no piece lying across the cut, though a shelf may.
- Scanning a section, and counting or listing a range in the directory, give just what a plain scan
  would. Packing changes no number.
- A shelf's pieces are all below the minimum size, and no query is granted the latch to write a
  piece that's below it.
- Keys that have been separated stay so.
- Only an update's last step, its *commit*, changes the delta. Neither that nor taking a turn
  changes a piece, a latch or a rest.
- `new` refuses a column if, and only if, it has more than 2^32 records.

**Queries and updates** are compared with a plain list of today's keys (roll.stet), which begins as
the column. The proof has two halves. The index is proved to answer truly about the column, and,
while its delta matches the list, about today's records, including their number in `stats`. A new
index's delta does match. Then, given true answers from the index:
- A `count` or `records` that succeeds returns just what a plain scan of the list would.
- So does a tally, for each band, and its counts add up to the number of records. It's refused if,
  and only if, an edge doesn't rise. The refusal gives the first such edge, and asks for no latch.
- A query relies on at most one answer that depends on updates, so it can't see part of an update.
- A query asks for a latch only at a piece that it's been told can be split.
- An update succeeds only if each change is allowed once those before it are made. It then returns
  the next numbers in order, and commits a delta that matches the list with those changes. A refusal
  gives the first change that isn't allowed, and the right reason.
- An update that has any changes commits once if it succeeds, and not at all if it fails.

The join between the halves is only tested. That's the port and the eight short functions in
answers.stet, which have to pass questions, answers and commits on unchanged. It's also only tested
that nothing latches or commits except through those functions, that a query never commits, and that
a refused tally leaves the index alone in every other way.

**A latch** is shared only by readers. A query comes to hold it only by asking, and has it until it
leaves. A query is told to wait only while another holds the latch, and a reader only if there's a
writer in the line. A release removes nobody else. The index grants a piece just when the query
holds its latch.

**A rest** begins just when a query that was given the latch to write is put out of its line. The
latch's first is for 16 queries, and each later one for twice as many. Those that ask to write are
given the latch at once as readers, and each is counted once. Nobody is given a resting piece to
crack, and once the rest is over, a writer is served as a writer again. Noticing the stop is only
tested.

**A turn** to update is given only while no other update has it. An update is told to wait for a
turn to end only if one is under way. A free turn is refused only for an update that asked earlier,
which is passed by at most 1,024 changes for as long as it's next. Noticing a stopped update, and
the 10 ms, are only tested.

### Checked at run time
Only a bug could fail these checks, and it would panic. The proofs above rely on them.
- Each split checks that its caller holds the piece's latch to write, that the piece isn't below the
  minimum size, and that its parts were made from that very piece, for the same minimum size. Given
  that check, it's proved that nothing changes a shelf or a piece below the minimum size.
- Before it takes a range as whole sections, the directory checks that none lies across either end.
  A query is proved to ask only after the index has told it so, unless the end is the least or the
  greatest Int.
- Each commit checks that the delta it replaces is the one that its update started from, so no
  update overwrites another.

A batch that a helper hands in is compared with the crack that's under way too, and is dropped if it
was dealt for another.

### Only tested
- That no query panics or waits forever, and that one fails only if it's refused, canceled or out of
  time.
- That a tally cracks at its edges just as counts would.
- That an update that's stopped or canceled gives up its turn, and that one fails only if it's
  refused, canceled or out of time.
- That a call that's waiting on a busy thread holds up no others, and that no stream of calls
  starves one whose thread is free.
- That a call counts as a side effect just if it's an update that takes effect.
- How much memory a list needs, and that one more edge never makes a tally's scan much slower.
- That the delta's trees stay balanced and small. The times and sizes above are measured.
- That waiters recheck, that crowded pieces are skipped, and that a slow helper holds nothing up.
- That a query releases its latch, that only a stopped query is put out of a line, and that a latch
  is kept for as long as anyone is in its line.
- That the index notices a stopped crack and drops its batches, that a rest lasts from one query to
  the next, that a query asks only once for a piece that has several of its bounds or edges, and
  that a rest affects neither other pieces nor the piece's parts.
- Where a crack makes its other cuts, and the counts of pieces and skipped cracks in `stats`.

Nothing checks that a query scans a piece before it releases the latch, and not after. A piece never
changes, so the answer would be the same.

The tests use generated queries, updates and stops, simulated races, eight real threads on up to
five million records, and real limits on ten million. The refusal of too many records is tested with
a smaller limit, and running out of numbers with an index that starts near the last one.
test/optimized.sh has the tests of timing and of lists' memory. slow/lists.stet takes longer, and is
run by hand.
