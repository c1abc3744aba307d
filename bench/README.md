# Benchmarks
These are rough times on a shared four-core Xeon, where they drift by a quarter. To measure your
own, build one of these programs from the package's top folder, as in
`stet build bench/main.stet -o tmp/bench && tmp/bench`. unusual.stet has no figures here. Run it
before and after tuning, to see that other kinds of column haven't become slower.

## Counts and lists
enrollments.stet makes an index on ten million records, and asks it 20,000 mixed questions.
For fees and grades, most of the time goes to writing out the record numbers of common keys.

| Column | Asked by 1 thread | By 4 threads |
|-|-:|-:|
| Student numbers | 130 ms | 50 ms |
| Enrollment times | 100 ms | 35 ms |
| Fees | 300 ms | 100 ms |
| Grades | 140 ms | 50 ms |

main.stet has ten million random keys, and each query matches about 10,000 records. Each
figure is the time that passed, divided by the number of queries.

| Queries | 1 thread | 4 threads |
|-|-:|-:|
| A plain scan | 7 ms | 2 ms |
| Counts 1 to 4 | 10 ms | 5 ms |
| Counts 5 to 100 | 310 us | 120 us |
| Counts 101 to 1,000 | 65 us | 18 us |
| Counts 1,001 to 10,000 | 1 us | 0.2 us |
| Counts after 100,000 | 0.6 us | 0.15 us |
| Record numbers after that | 5 us | 1 us |

enrollments.stet peaks at about 135 MB of memory beyond its column.

## Tallies
tallies.stet has ten million random keys, which here are below two million.

| A tally | Takes |
|-|-:|
| With 100 edges, on a new index | 70 ms |
| The same on a well-used index | 40 us |
| The same after a million moves | 140 us |
| With 10 edges in a piece of all the records, which is resting, crowded or below the minimum | 14 ms |
| The same with 64 edges | 45 ms |
| The same with 100 | 65 ms |
| The same with 1,000 | 70 ms |
| The same with 100,000 | 0.2 s |

## Updates
updates.stet has ten million random keys. Its changes are adds, moves and drops in equal
shares, unless the row says otherwise. It runs on one thread, where a plain scan takes about 6 ms.

| | 100 distinct keys | 2 million |
|-|-:|-:|
| 10,000 changes on an uncracked index, singly or in one update | 17 ms | 18 ms |
| The same on a well-used index | 27 ms | 22 ms |
| A million changes, singly | 3 s | 3.5 s |
| A million adds above the greatest key, singly | 0.9 s | 1 s |
| A count of any width, on a well-used index with no changes | 0.03 us | 0.4 us |
| The same after the million changes | 0.4 us | 1.6 us |
| The same after the million adds | 0.4 us | 0.8 us |
| A list of 100,000 or 10,000 records, with no changes | 23 us | 6 us |
| The same after the million changes | 250 us | 55 us |

A thousand counts on a new index take about 60 ms, with or without a regrade before every tenth.

Updates from several threads wait for one another's turns, so 10,000 single adds from four threads
take 30 ms. On four cores, they take 0.15 s with four threads updating and four counting, 0.3 s with
eight of each, and 0.8 s with sixteen.
