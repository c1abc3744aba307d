# Reviews

## 2027-01-08, of dff99d5
No wrong answer, lost record or panic turned up. There are two bugs, both in how updates wait.

### What was tried
All of it was from a separate program that added the package as README.md says, on four cores.
- README.md's example, which prints what it says.
- 18,000 indexes against a plain list, with 40 counts, lists, tallies and good or bad updates each.
  They had 0 to 300,000 records, many ties, keys at the ends of Int and of each packed width, and
  minimum sizes from 0 to 2^56.
- Up to 16 tasks on 8 threads querying and swapping keys, on up to five million records, under random
  deadlines and limits on memory and CPU time. None hung, and memory didn't grow.
- Cracks near the process's own memory limit, 200 million records, dropping all of ten million, and
  the same questions timed at ten minimum sizes.

Below, *the usual column* gives record `i` the key `i * 7919 % 2_000_000`, and *n adds* is one update
of `:add(i * 7919)` for each `i` below n. The options are the defaults.

### Bugs
**1. Queries on one thread can hold up the updates of every other thread.** It takes two tasks on
one thread, as a server has. Index `[71, 95, 58, 88]`, and run these in `cores.each(3, …)`:

| Thread | At | Does |
|-|-:|-|
| 0 | 0 ms | 100,000 adds |
| 1, in one task of `tasks.all` | 10 ms | `[:add(1)]` |
| 1, in the other | 20 ms | `count(60, 100)` over and over for 5 s, with no `yield_now` |
| 2 | 30 ms | `[:add(2)]` |

Thread 2 has a core to itself, so its add should return soon after thread 0's update. NOTES.md's rule
12 says that a steady stream of queries can't keep an update from finishing. It took 4,990 ms, until
the counts ended, in three runs of three. With a `yield_now` after each count it takes about 10 ms.

One crack does it too, and a caller can't yield inside that, though README.md says that an update
"never waits for a crack". Use the usual column with 100 million records, 30,000 adds, and the times
0, 4, 6 and 10 ms. In place of the loop, ask `count(10_000, 15_000)` once, in `tasks.isolated`. Thread
2's add took 1.0 to 1.3 s, as long as the crack, against 1 ms without the count. With ten million
records it took 45 ms.

**2. An update with a deadline can lose its turn to a later one, and then time out.** On an empty
column, four threads each make one update, with any deadline set by `tasks.limit_waits`. Here 300,000
adds take about 150 ms, so scale the deadlines to that on another machine.

| Thread | At | Update | Deadline |
|-|-:|-|-|
| 0 | 0 ms | 300,000 adds | None |
| 1 | 20 ms | 300,000 adds | 240 ms |
| 2 | 40 ms | `[:add(0)]` | 400 ms |
| 3 | 60 ms | 300,000 adds | None |

README.md says that updates take turns in order, and that one times out only before its turn. Thread
2's turn comes after about 250 ms, so it should return `[600000]`, as it does if thread 1's deadline
is 100 s. Instead thread 3 went first and got the numbers from 600,000, and thread 2 failed with
`:timed_out`, in three runs of three. Nothing was lost or half applied.

### For the owner to decide
README.md names the first three of these.
1. **Single updates can take minutes when busy threads outnumber the cores.** On the usual column of
   ten million, some threads shared 10,000 single adds while as many others counted without a pause.
   That took 0.8 s with four of each, 20 s with eight, and 160 s with sixteen. One thread makes the
   same adds in 25 ms beside eight that count.
2. **Under a CPU limit, a tally with many edges may never be answered.** Take the usual column of 20
   million, evenly spaced edges, and 50 ms of CPU time for each tally. With 64 edges, 57 of 60 were
   answered. With 65 or 100, all 60 were stopped. So a rest doesn't help these as it does counts,
   though NOTES.md's rule 7 says that a stopped crack never keeps later queries from being answered.
3. **Queries that help with a crack are stopped with it.** Four threads made 15 counts each under that
   limit. On 20 million records just the 3 that cracked were stopped, but on 50 million 9 or 10 were.
4. **A tally can be stopped though each of its cracks fits the limit,** since they add up. After one
   count on the usual column of ten million, a tally with 1,000 evenly spaced edges was stopped twice
   by a 16 MB limit, and answered the third time. README.md's list of what a limit can stop leaves
   this out.

## 2027-01-08, again, of fa800cc
The code is as it was above. No query gave a wrong answer, and nothing panicked or hung for good.
There are four more bugs, and the first can duplicate a record.

### What was tried
This looked where the last review didn't, again from a separate program on four cores.
- A real HTTP server with its default limits, on 10 to 100 million records, with 64 clients counting
  and adding, and others hanging up partway.
- Calls inside `backoff.retry`, and from the cleanups of stopped work, which were then stopped too.
- Up to 80,000 tasks asking a new index at once, with and without deadlines or crowding.
- How long other threads wait during a crack, and after a stopped one.
- Lists after mass drops, moves at large minimum sizes, a tally with two million edges, rising and
  falling questions on skewed keys, and two copies of one new index.
- Cracks in `tasks.isolated` at 13 limits on the process's memory. None ended the process.

*The usual column* is as above, with ten million records unless it says otherwise.

### Bugs
**1. An update that has taken effect is reported as having had none, so it's applied again.** Index
`[71, 95, 58, 88]`, and run this, where `Mail.send` returns false twice and then true:

```stet
backoff.retry(() => {
  added = cracking.update(Grades, [:add(90)]) catch _ { fail error.other("refused") }
  if not Mail.send() { fail error.unavailable("busy") }
  added
})
```

There should be one record with the key 90. `retry` repeats an attempt only if nothing was done, and
NOTES.md's rule 9 says that an update is never applied twice. Instead it returned `[6]` with no
warning, and `records(90, 90)` gave `[4, 5, 6]`. With `tasks.mark_side_effect()` after the update, it
gives up with `:outcome_unknown` and leaves just `[4]`. std's `shared_state.change` records that for
its callers, and README.md doesn't say that this package's callers have to.

A stop is misreported too. On the usual column, in `tasks.isolated` with a 16 MB limit, make the
update `[:add(90)]` and then ask `count(90, 90)`. The count is stopped and the record is there, but
the `StopReport` has `had_side_effect: false`. A server's `write` route did tell its client "it may
have been done".

**2. After a stopped crack, one busy thread can hold up other threads' queries.** This is like the
last review's first bug, but there are no updates. On the usual column, in `cores.each(3, …)`:

| Thread | At | Does |
|-|-:|-|
| 0 | 0 ms | `count(10_000, 14_999)` in `tasks.isolated`, which a 40 MB limit stops |
| 1, in one task of `tasks.all` | 10 ms | The same count, with no limit |
| 1, in the other | 20 ms | `count(-10, -1)` over and over for 5 s, with no `yield_now` |
| 2 | 300 ms | The first count, 20 times, with no limit |

Thread 2 has a core to itself, so none of its counts should take longer than a crack. NOTES.md's rule
7 says that a stopped crack never keeps later queries from being answered. Its 16th took 4.7 s, until
thread 1's loop ended, in three runs of three. With a `yield_now` in that loop it took 23 ms.

**3. A list takes memory for the records that have left its range, even if it's empty.** On the usual
column, drop the five million records whose keys are below 1,000,000, and ask `count(0, 999_999)`,
which cracks there and gives 0. Then `records(0, 999_999)` should be a cheap `[]`, but:
- Each empty answer holds 20 MB for as long as it's kept. Keeping 100 raised resident memory by
  1,961 MB, against 0 for an index that was made from just the remaining records.
- Under a 16 MB limit, 60 of 60 were stopped, though there's nothing to crack and nothing to return.
  README.md's example of an answer that doesn't fit is "a list of millions of records".
- Each takes about 50 ms, however often it's asked. README.md's plain scan takes 7 ms.

**4. A crack in `tasks.isolated` briefly holds up every other thread.** On the usual column of 100
million, thread 0 asks `count(10_000, 15_000)` there, with no limits. Meanwhile thread 1 repeats
`[:add(1)]`, or else `count(-10, -1)`, with `stats()` after each. README.md says that an update
"never waits for a crack", and that cracking happens outside the lock. Thread 1's slowest round took
53 to 85 ms in four runs, against under 0.2 ms when the count isn't isolated. With ten million
records it took 5 to 19 ms.

### For the owner to decide
1. **In a server with the default limits, a large index may never get quicker.** README.md says that
   a tight limit can stop a crack, but Stet's defaults of 250 ms and 256 MB are enough. With one
   client on the usual column of 30 million, counts 1, 18 and 51 got a 500, and there was still one
   piece after 60. With 64 clients that size was cracked, but 50 million wasn't in five runs of five.
   Their 1,120 counts took 11 s, against 0.3 s on ten million, and 4 or 5 got a 507. README.md has no
   time for a crack in a unit of work, as a request's is. In `tasks.isolated`, the first on ten
   million took 100 ms, against 37 ms outside it.
