// Four analysts ask range questions about three million made-up enrollments, all at once. Nobody
// has built an index, and each round of questions is quicker than the last.

import cores
import cracking
import random

const enrollment_count = 3_000_000
const analysts = 4
const student_count = 400_000
const max_fee = 20_000

// Each column that's asked about has a port of its own.
locked port Students = cracking.Index
locked port Fees = cracking.Index

fn ask_questions(round: Int, analyst: Int, questions: Int) {
  var rng = random.stream(round, analyst)
  for _ in 0..questions {
    if rng.chance(0.5) {
      first = rng.below(student_count)
      _ = cracking.count(Students, first, first + rng.below(5000))
    } else {
      least = rng.below(max_fee)
      _ = cracking.count(Fees, least, least + rng.below(1000))
    }
  }
}

fn main() {
  var rng = random.new(2027)
  students = List.filled_by(enrollment_count, _ => rng.below(student_count))
  fees = List.filled_by(enrollment_count, _ => rng.below(max_fee + 1))

  with Students = cracking.new(students), Fees = cracking.new(fees) {
    for round, questions in [2, 25, 250, 2500] {
      start = Clock.monotonic()
      cores.each(analysts, analyst => ask_questions(round, analyst, questions))
      asked = analysts * questions
      micros = (F64((Clock.monotonic() - start).micros()) / F64(asked)).to_fixed(1)
      pieces = Students.stats().piece_count + Fees.stats().piece_count
      Console.print("{asked} questions took {micros} us each, and left {pieces} pieces")
    }

    Console.print("{cracking.count(Fees, 0, 999)} enrollments cost under $1,000")
    for record in cracking.records(Students, 1234, 1234).sorted() {
      Console.print("Student 1234 paid ${fees[record].with_commas()} for enrollment {record}")
    }
  }
}
