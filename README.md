# cracking
This Stet package answers range questions about a long list of whole numbers, such as "which of ten
million enrollments cost from $500 to $900?" You don't build an index first. Each question sorts the
data a little around the numbers that it asks about, so later ones touch less. Any number of threads
can ask at once, and can add, change and drop records as they do.

Use it when the data fits in memory, you'll ask many questions, and you can't tell in advance which
ranges or columns will matter. On ten million records, the first question costs several plain scans,
and after a few thousand, a count takes about a microsecond. If you'll ask only once or twice, scan
the list instead. The package saves nothing to disk, and each index covers one list of numbers.

## Getting started
In an empty folder, make a program and add this package to it. The last command lets the package's
calls wait for one another.

```sh
stet new . tool empty
stet add PATH/TO/THIS/FOLDER campus/cracking
echo "  may use tasks" >> package.stet
```

Replace src/main.stet with this program.

```stet
import campus/cracking
import cores

// Each index has a port of its own. `locked` lets every core share it.
locked port Grades = cracking.Index

fn main() {
  // Record 0 has the key 71, record 1 has 95, and so on.
  with Grades = cracking.new([71, 95, 58, 88]) {
    counts = cores.map([50, 70, 90], low => cracking.count(Grades, low, 100))
    Console.print("Grades of at least 50, 70 and 90: {counts}")
    Console.print("Records from 88 to 95: {cracking.records(Grades, 88, 95).sorted()}")
    Console.print("Fs, Ds, Cs, Bs and As: {cracking.tally(Grades, [60, 70, 80, 90])}")

    // Add a record with the key 90, move record 2 from 58 to 85, and drop record 1, which has 95.
    added = cracking.update(Grades, [:add(90), :move(2, 58, 85), :drop(1, 95)])
    Console.print("Added: {added}")
    Console.print("Records from 85 to 100: {cracking.records(Grades, 85, 100).sorted()}")
  }
}
```

Then `stet run` prints these answers.

```text
Grades of at least 50, 70 and 90: [4, 3, 1]
Records from 88 to 95: [1, 3]
Fs, Ds, Cs, Bs and As: [1, 0, 1, 1, 1]
Added: [4]
Records from 85 to 100: [2, 3, 4]
```

For a larger example, run `stet build demo/main.stet -o tmp/demo && tmp/demo` in this package's
folder. Four analysts then query three million made-up enrollments.

## The words used here
- The *column* is the list of *keys* that an index was made from. A *record* is a number and a key.
- A *query* is a count, a list of record numbers, or a tally, which counts several bands at once.
- A *piece* has the records of one span of keys, in no order. A new index is a single piece.
- A query *cracks* a piece that has one of its bounds, by splitting it into smaller pieces.
- A *latch* is one piece's lock. A query holds it alone, as a *writer*, to crack the piece. It
  shares it with other *readers* to scan the piece.
- A piece *rests* after a limit has stopped its crack. For a while, queries only scan it.
- Updates take *turns*, so only one is worked out at a time.

## The calls
| Call | What it does |
|-|-|
| `cracking.new(column, options)` | Makes an index in which record `i` has the key `column[i]`, and sorts nothing. It fails with `TooManyRecords` beyond 2^32 records. |
| `cracking.count(Port, low, high)` | Counts the records whose keys are from `low` to `high`, including both. There are none if `low` is the greater. |
| `cracking.records(Port, low, high)` | Lists those records' numbers, in no particular order. |
| `cracking.tally(Port, edges)` | Counts the records in each band of keys that the edges mark off. |
| `cracking.update(Port, changes)` | Makes all of the changes or none, and returns the added records' numbers, in order. |
| `Port.stats()` | Counts the records that exist now, the pieces, and the cracks that were skipped. |

Each query answers for one moment during its call, and each update takes effect at one moment during
its own. Unless it's a tally that's refused, a query fails only if its task is canceled or runs out
of time while it waits for a latch. That failure is a `tasks.CancelReason`.

The options may be left out, or given as in `cracking.Options { min_piece_size: 64 }`.

| Option | Default | Meaning |
|-|-|-|
| `min_piece_size` | 512 | A piece with fewer records is scanned, and never split. |
| `crowd_size` | 2 | A piece is *crowded* if this many queries, which must be at least 1, are cracking it or waiting to. Another query then skips its crack, and scans it. |

### Tallies
A tally's edges are any Ints, in rising order, and it returns one more count than there are edges.
The first is of the keys below the first edge. Each other one is of the keys from an edge up to the
next, leaving the next out, and the last has every key from the last edge upward. So in the example,
a 90 is an A and an 89 is a B. With no edges, there's a single count of all the records.

A tally cracks at its edges as a count does at its bounds. Its counts add up to the number of
records, whatever updates are going on. If an edge isn't greater than the one before it, the call
fails with a `cracking.EdgeOutOfOrder`, which has the first such edge's `position`, from 0. The
index is then as it was.

### Updates
An update is a list of `cracking.Change`s. They apply in order, so one may move or drop a record
that an earlier one added or moved.

| Change | What it does |
|-|-|
| `:add(key)` | Adds a record. It gets the next number, starting from the column's length. Numbers never change, and are never reused. |
| `:move(record, from, to)` | Gives a record whose key is now `from` the key `to`, which may be the same. |
| `:drop(record, key)` | Drops a record whose key is now `key`. |

If a change can't be made, the call fails with a `cracking.Refusal`. That has the first bad change's
`position`, from 0, and a `reason`. The reason is `:no_such_record` if no record has that number and
that key, or `:out_of_numbers` if it would need a number beyond 2^32 − 1. The call also fails, with
a `tasks.CancelReason`, if its task is canceled or runs out of time before its turn. Either way it
has changed nothing, and used up no numbers. One that's stopped by a limit has happened whole or not
at all, and holds nobody up. An empty update succeeds at once, even in a task that's canceled.

An update that takes effect counts as a *side effect* from that moment, even if its changes cancel
out or it's stopped before it returns. So `backoff.retry` doesn't repeat the attempt that made it,
and a `tasks.StopReport` has `had_side_effect` set. Queries don't count, and nor do updates that are
empty, refused or canceled.

Queries go on while an update is worked out. It never waits for a crack, and it leaves pieces and
rests as they are. A turn goes to whichever update asks while it's free, so one that's waiting on a
busy thread is passed over. But once 1,024 changes have passed the update that has waited longest,
the others give way to it, and so does any larger update. If it hasn't come in 10 ms, they go on
without it until its thread runs it again.

## Limits
### Memory and time
A well-used index takes from 2 bytes a record, for keys such as grades, to 12 if keys need all 64
bits. It doesn't keep the column. While a piece is being cracked, both it and its parts are in
memory. Cracks aside, a list needs only its answer's memory and at most about 6 MB more, and an
answer that's kept holds memory in proportion to its length. An update of a few changes needs less
than 1 MB while it runs.

What updates leave behind depends on how today's records differ from the column, and not on how they
came to. An added record takes about 10 bytes until it's dropped. One of the column's takes 25 bytes
more while it's away from its first key, or 10 more once it's dropped. So dropping all ten million
of a column's records takes an index from 40 MB to about 120 MB. To get that back, make a new index.

A list takes time for the column's records that have left its range, so a long one can be ten times
slower after a million changes. bench/README.md has times for each call.

### Under a limit on CPU time or memory
The first crack costs several plain scans, and a second copy of the index, so a limit may fit a scan
and not a crack. If a query is stopped after it's given a piece to crack, and before that crack is
done, no records are harmed, and the piece rests. A stopped query can be asked again at once.
- The next 16 queries that would have cracked the piece scan it instead, whatever their own limits.
  That includes any that were already waiting to, if their threads run them in time. They don't wait
  for one another.
- Then queries crack it as usual. If its crack is stopped again, it rests for 32 queries, then for
  64, doubling each time.
- A query counts once toward the rest, however many of its bounds or edges are in the piece, and
  even if it's stopped during its scan. Each such scan adds one to `skipped_cracks`.
- Other pieces crack as usual, and once the piece is cracked, its parts start afresh.
- A query that's canceled or stopped while it only waits, helps or scans doesn't begin a rest, or
  make one longer.

A tight limit can still stop four kinds of query.
- **It can stop one that cracks.** That's the first to have a bound in a piece that's too large for
  its limit, and the first after each rest, which makes it the 1st, 18th, 51st, 116th and so on.
- **It can stop one that helps.** A query that's waiting behind a crack of over 65,536 records does
  some of its work, at its own expense. Under a limit on CPU time, it's often stopped with it.
- **It can stop a tally whose cracks add up,** though each of them fits. The tally keeps those that
  it finished, so asking again gets further.
- **It can stop one whose scan or answer doesn't fit,** such as a list of millions of records. A
  tally with dozens of edges in a resting piece takes more CPU time to scan it than a crack would.
  The first query after a stopped crack also frees its memory, which can take as long as a scan.

### On a very large index
A huge crack in `tasks.isolated` can pause other threads' calls, which took 50 to 85 ms on 100
million records. Under a server's default limits, of 250 ms and 256 MB, fifty million records may
never be cracked, and queries then go on scanning. One count with no limit, before serving, cured
that on a column of evenly spread keys.

## What's proved, and what's only tested
It's proved that cracking never loses or duplicates a record. It's proved that each count, list and
tally gives just what a plain scan of today's records would, and that an update makes all of its
changes or none. These proofs assume that a few short functions pass questions and answers on
unchanged, which is only tested. That a piece below the minimum size is never split is checked at
every split. It's only tested that calls finish, don't crash and don't hold one another up, and
their time and memory are only tested or measured.

The proofs are about the code that runs, including its vector loops, and cover the calls that
return. The details below use two more words. A *section* is one piece, or a *shelf* of neighboring
pieces that are too small to split. The *delta* is how today's records differ from the column, and
an update ends with a *commit* of a new one.

### Proved
**The index** keeps these true after any sequence of calls, from any threads.
- Its sections hold each of the column's records exactly once, with the key that it was indexed
  with. A search finds a record there just if the column has it.
- A crack keeps every record, whichever queries helped with it. It leaves no piece lying across the
  query's bound, though a shelf may. Keys that have been separated stay so.
- Scanning a section, and counting or listing whole sections, give just what a plain scan would.
- A shelf's pieces are all below the minimum size, and no query is granted the latch to write a
  piece that's below it.
- Only a commit changes the delta. Neither a commit nor taking a turn changes a piece, a latch or a
  rest.
- `new` refuses a column if, and only if, it has more than 2^32 records.

**Queries and updates** are compared with a plain list of today's keys, in two halves. First, the
index answers truly about the column. While its delta matches the list, as a new one does, it also
answers truly about today's records, including their number in `stats`. Second, these hold given
true answers from the index.
- A count, list or tally that succeeds returns just what a plain scan of the list would. It relies
  on at most one answer that depends on updates, so it can't see part of an update.
- A tally's counts add up to the number of records. It's refused if, and only if, an edge doesn't
  rise. The refusal gives the first such edge, and asks for no latch.
- A query asks for a latch only at a piece that it's been told can be split.
- An update succeeds only if each change is allowed once those before it are made. It then returns
  the next numbers in order, and commits a delta that matches the list with those changes. A refusal
  gives the first change that isn't allowed, and the right reason.
- An update that has any changes commits once if it succeeds, and not at all if it fails.

**A latch** is shared only by readers. A query comes to hold it only by asking, and has it until it
leaves the latch's *line* of holders and waiters. A query is told to wait only while another holds
the latch, and a reader only if there's a writer in the line. A release removes nobody else. The
index grants a piece just when the query holds its latch.

**A rest** begins just when a query that was given the latch to write is put out of its line. The
latch's first is for 16 queries, and each later one for twice as many. Those that ask to write are
given the latch at once as readers, and each is counted once. Nobody is given a resting piece to
crack, and once the rest is over, the latch serves a writer as a writer again.

**A turn** is given only while no other update has it. An update is told to wait for a turn to end
only if one is under way. A free turn is refused only for an update that asked earlier, which is
passed by at most 1,024 changes for as long as it's next.

### Checked at run time
Only a bug could fail these checks, and it would panic. The proofs above rely on them.
- Each split checks that its caller holds the piece's latch to write, that the piece isn't below the
  minimum size, and that its parts were made from that very piece, for the same minimum size. Given
  that check, it's proved that nothing changes a shelf or a piece below the minimum size.
- Before it takes a range as whole sections, the index checks that none lies across either end. A
  query is proved to ask only after it's been told so, unless the end is the least or greatest Int.
- Each commit checks that the delta it replaces is the one that its update started from.

Work that a helper hands in is compared with the crack that's under way too, and is dropped if it
was done for another.

### Only tested
Tests check each of these, and no proof does.
- The two halves are joined by the port and the eight short functions in answers.stet. It's only
  tested that those pass everything on unchanged, that nothing latches or commits except through
  them, that a query never commits, and that a refused tally leaves the index alone in every way.
- No call panics or waits forever, and one fails only if it's refused, canceled or out of time. A
  call that's waiting on a busy thread holds up no others, an update gives way for at most 10 ms,
  and no stream of calls starves one whose thread is free.
- A query releases its latch, waiters look again when their piece splits, crowded pieces are
  skipped, and a slow helper holds nothing up. Only a stopped query is put out of a line, and a
  latch is kept for as long as anyone is in its line.
- The index notices a stopped crack or update, drops its work, and frees its latch or turn. A rest
  lasts from one query to the next, and affects neither other pieces nor the piece's parts. A query
  asks only once for a piece that has several of its bounds or edges.
- A call counts as a side effect just if it's an update that takes effect.
- A tally cracks at its edges just as counts would, and one more edge never makes its scan much
  slower. A large crack makes other cuts too, and `stats` counts the pieces and the skipped cracks.
- A list keeps to its memory, and the delta's trees stay balanced and small.

Nothing checks that a query scans a piece before it releases the latch, and not after. A piece never
changes, so the answer would be the same. The refusal of too many records is tested with a smaller
limit, and running out of numbers with an index that starts near the last one.

## Working on the package
### The code
Start at cracking.stet, which has the calls and their claims. Each file begins with what it's for.

| Files | What they do |
|-|-|
| query, list, tally, update | These are each call's steps. A query latches only the pieces at its bounds, one at a time, and reads those between as they stand. |
| index, admission, answers | The index is the state that calls share. Its lock is held only for bookkeeping and very short scans, and never to crack a piece or to make a delta. |
| latch, turns, teamwork | These decide who waits, and let waiters help with a large crack. `new` and a lone crack use any idle cores. |
| directory, section, piece, shelf | The directory keeps the sections in order with their positions, so a count between two cuts is a subtraction. |
| partition, plan, grid | A crack cuts at the query's bound, and also at even steps through the piece's keys. It makes new pieces, so a stop leaves the old one whole. |
| run, packed, word_loops, word | These store keys and record numbers as narrowly as their spans allow, and scan them with vectors. |
| delta, record_set | Pieces always hold the column as it was indexed. A query reads the delta once, and corrects the column's answer by it. |
| findings, sieve | These gather a query's answer, and leave out the records that have gone as they do. |
| record, roll, key_range, proofs/ | These have the basic types, the terms that claims are written in, and the lemmas. |

### The tests
A change has to pass `stet prove --thorough`, and then `stet test --thorough --scripts`.

| Where | What belongs there | How it's run |
|-|-|-|
| The .tests files | These have examples, generated calls against slow models, and simulated races and stops. The top of cracking.tests says where each rule's are. | `stet test` runs them in seconds. |
| test/ | These programs need real threads, real limits or millions of records, and are quick enough without optimizing. One script runs this page's example. | `stet test --scripts` runs them side by side. |
| optimized/ | These programs time the package, need its vector loops or make millions of changes, so they need an optimized build. | test/optimized.sh builds and runs each, as one of the scripts. |
| slow/ | These programs can take over a minute even when they're optimized. | Run them by hand before you finish a change, as in `stet build slow/lists.stet -o tmp/lists && tmp/lists`. |

The programs in those three folders share the helpers in support/harness.stet. NOTES.md has the
rules that must always hold, and a few finer ones that this page leaves out.
