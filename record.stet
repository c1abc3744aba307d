// What the claims are written in: lists of records, and plain scans of them. None of it is built.

// A record's position in the column that was indexed, counting from 0.
pub type RecordNumber = u32

pub spec data Record { number: RecordNumber, key: Int }

// Record `i` has the key `column[i]`.
pub spec fn records_of(column: [Int]) -> [Record] {
  opaque

  claim result.size == column.size
  claim every at, record in result { record == Record { number: u32.wrap(at), key: column[at] } }

  range_list(0, column.size).map(at => Record { number: u32.wrap(at), key: column[at] })
}

// A plain scan for the records whose keys are from `low` to `high`.
pub spec fn scan(records: [Record], low: Int, high: Int) -> [Record] {
  records.filter(record => low <= record.key <= high)
}

pub spec fn keys_of(records: [Record]) -> [Int] { records.map(record => record.key) }

pub spec fn numbers_of(records: [Record]) -> [RecordNumber] { records.map(record => record.number) }

// Whether `part` has just the records of `whole` that a scan finds, each once, in any order.
pub spec fn is_scan_of(part: [Record], whole: [Record], low: Int, high: Int) -> Bool {
  opaque
  is_permutation(part, scan(whole, low, high))
}
