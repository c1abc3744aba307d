// Times 20,000 mixed questions about each of four columns of ten million enrollments, from making
// the index to its last answer.

import cores
import cracking
import random { Rng }

const record_count = 10_000_000
const question_count = 20_000
const histogram_bars = question_count / 10
const sample_size = 100_000

const day = 24 * 60 * 60 * 1000
const first_enrollment = 1_483_228_800_000
const standard_fees = [45_000, 120_000, 350_000, 925_000, 1_500_000]

locked port Column = cracking.Index

type Field = student | time | fee | grade
data Question { low: Int, high: Int, wants_records: Bool = false }

fn Field.made_up_key(self, record: Int, edit rng: Rng) -> Int {
  match self {
    :student => 10_000_000 + rng.below(2_000_000)
    :time => first_enrollment + record * (3652 * day / record_count) + rng.below(day)
    :fee => if rng.chance(0.6) { standard_fees[rng.below(5)] } else { rng.below(2_000_001) }
    :grade => if rng.chance(0.02) {
      rng.below(101)
    } else {
      40 + rng.below(21) + rng.below(21) + rng.below(21)
    }
  }
}

// `sample` has some of the column's keys, in ascending order.
fn make_questions(sample: [Int], edit rng: Rng) -> List<Question> {
  least = sample[0]
  key_count = sample[sample.size - 1] - least + 1
  List.filled_by(question_count, number => match number % 10 {
    0 => {
      low = least + key_count * (number / 10) / histogram_bars
      Question { low, high: low + (key_count - 1) / histogram_bars }
    }
    5 => question_for_records(sample, edit rng)
    else => {
      // Narrow ranges are about as common as wide ones.
      width = 1 + rng.below(max(1, (key_count / 2) >> rng.below(u64(key_count).bit_width())))
      low = least + rng.below(key_count - width + 1)
      Question { low, high: low + width - 1 }
    }
  })
}

// Asks for some record's key, or for a range that holds up to a hundredth of the records.
fn question_for_records(sample: [Int], edit rng: Rng) -> Question {
  if rng.chance(0.5) {
    key = sample[rng.below(sample.size)]
    return Question { low: key, high: key, wants_records: true }
  }

  loop {
    size = 1 + rng.below(sample.size / 100)
    start = rng.below(sample.size - size)
    (low, high) = (sample[start] + 1, sample[start + size] - 1)
    if low <= high { return Question { low, high, wants_records: true } }
  }
}

// Returns how many records it found.
fn Question.ask(self) -> Int {
  if @wants_records {
    cracking.records(Column, @low, @high).size
  } else {
    cracking.count(Column, @low, @high)
  }
}

fn time_questions(label: Str, column: List<Int>, questions: [Question], threads: Int) -> Duration {
  shares = questions.chunks(questions.size / threads).list()
  start = Clock.monotonic()
  with Column = cracking.new(column) {
    found = cores.map(shares, share => share.sum(question => question.ask())).sum()
    elapsed = Clock.monotonic() - start
    Console.print("{label.pad_end(24)}{milliseconds(elapsed)}, and found {found.with_commas()}")
    elapsed
  }
}

fn milliseconds(time: Duration) -> Text {
  "{(time.float_seconds() * 1000.0).to_fixed(1).pad_start(8)} ms"
}

fn main() {
  var rng = random.new(2027), total = 0s
  for field in Field.all {
    column = List.filled_by(record_count, record => field.made_up_key(record, edit rng))
    sample = List.filled_by(sample_size, _ => column[rng.below(record_count)]).sorted()
    for threads in [4, 4, 4, 1] {
      label = "{field.name}s on {threads.with_noun("thread", "threads")}"
      total += time_questions(label, column, make_questions(sample, edit rng), threads)
    }
  }

  Console.print("{"in all".pad_end(24)}{milliseconds(total)}")
}
