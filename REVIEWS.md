# Reviews

## 2027-01-08, of dff99d5
No wrong answer, lost record or panic turned up. There are two bugs, both in how updates wait.

### What was tried
All of it was from a separate program that added the package as README.md says, on four cores.
- README.md's example, which prints what it says.
- 18,000 indexes against a plain list, with 40 counts, lists, tallies and good or bad updates each.
  They had 0 to 300,000 records, many ties, keys at the ends of Int and of each packed width, and
  minimum sizes from 0 to 2^56.
- Up to 16 tasks on 8 threads querying and swapping keys, on up to five million records, under random
  deadlines and limits on memory and CPU time. None hung, and memory didn't grow.
- Cracks near the process's own memory limit, 200 million records, dropping all of ten million, and
  the same questions timed at ten minimum sizes.

Below, *the usual column* gives record `i` the key `i * 7919 % 2_000_000`, and *n adds* is one update
of `:add(i * 7919)` for each `i` below n. The options are the defaults.

### Bugs
**1. Queries on one thread can hold up the updates of every other thread.** It takes two tasks on
one thread, as a server has. Index `[71, 95, 58, 88]`, and run these in `cores.each(3, …)`:

| Thread | At | Does |
|-|-:|-|
| 0 | 0 ms | 100,000 adds |
| 1, in one task of `tasks.all` | 10 ms | `[:add(1)]` |
| 1, in the other | 20 ms | `count(60, 100)` over and over for 5 s, with no `yield_now` |
| 2 | 30 ms | `[:add(2)]` |

Thread 2 has a core to itself, so its add should return soon after thread 0's update. NOTES.md's rule
12 says that a steady stream of queries can't keep an update from finishing. It took 4,990 ms, until
the counts ended, in three runs of three. With a `yield_now` after each count it takes about 10 ms.

One crack does it too, and a caller can't yield inside that, though README.md says that an update
"never waits for a crack". Use the usual column with 100 million records, 30,000 adds, and the times
0, 4, 6 and 10 ms. In place of the loop, ask `count(10_000, 15_000)` once, in `tasks.isolated`. Thread
2's add took 1.0 to 1.3 s, as long as the crack, against 1 ms without the count. With ten million
records it took 45 ms.

**2. An update with a deadline can lose its turn to a later one, and then time out.** On an empty
column, four threads each make one update, with any deadline set by `tasks.limit_waits`. Here 300,000
adds take about 150 ms, so scale the deadlines to that on another machine.

| Thread | At | Update | Deadline |
|-|-:|-|-|
| 0 | 0 ms | 300,000 adds | None |
| 1 | 20 ms | 300,000 adds | 240 ms |
| 2 | 40 ms | `[:add(0)]` | 400 ms |
| 3 | 60 ms | 300,000 adds | None |

README.md says that updates take turns in order, and that one times out only before its turn. Thread
2's turn comes after about 250 ms, so it should return `[600000]`, as it does if thread 1's deadline
is 100 s. Instead thread 3 went first and got the numbers from 600,000, and thread 2 failed with
`:timed_out`, in three runs of three. Nothing was lost or half applied.

### For the owner to decide
README.md names the first three of these.
1. **Single updates can take minutes when busy threads outnumber the cores.** On the usual column of
   ten million, some threads shared 10,000 single adds while as many others counted without a pause.
   That took 0.8 s with four of each, 20 s with eight, and 160 s with sixteen. One thread makes the
   same adds in 25 ms beside eight that count.
2. **Under a CPU limit, a tally with many edges may never be answered.** Take the usual column of 20
   million, evenly spaced edges, and 50 ms of CPU time for each tally. With 64 edges, 57 of 60 were
   answered. With 65 or 100, all 60 were stopped. So a rest doesn't help these as it does counts,
   though NOTES.md's rule 7 says that a stopped crack never keeps later queries from being answered.
3. **Queries that help with a crack are stopped with it.** Four threads made 15 counts each under that
   limit. On 20 million records just the 3 that cracked were stopped, but on 50 million 9 or 10 were.
4. **A tally can be stopped though each of its cracks fits the limit,** since they add up. After one
   count on the usual column of ten million, a tally with 1,000 evenly spaced edges was stopped twice
   by a 16 MB limit, and answered the third time. README.md's list of what a limit can stop leaves
   this out.
