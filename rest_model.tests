// Stops queries at every stage, and compares the index with a model of its rests.

import tasks
import ./cracking {
  Column, Options, Stage, ascending, count, hold_latch, join_line, new_in_batches, records,
  stop_after_asking, stop_holder, tally,
}
import ./plain

// With so few records, a crack cuts only at the query's bound.
const model_keys = 24
const model_min_piece_size = 4

type ModelKey = Int where 0 <= it < model_keys
type ModelCut = Int where 0 < it < model_keys

type Step =
  | count(ModelKey, ModelKey)
  | list(ModelKey, ModelKey)
  | tally([ModelKey; 4])
  | stopped(ModelCut, Stage)
  | stopped_behind_reader(ModelCut)
  | timed_out_behind_reader(ModelCut)
  | slow_behind_reader(ModelCut)

// Each step is repeated, or few runs would get to the end of a rest.
type Repeats = Int where 1 <= it <= 40
type Steps = List<(Step, Repeats)> where it.size <= 12

// It has each key from `low` to `high`, once.
data ModelPiece { low: Int, high: Int, stops: Int = 0, scans_left: Int = 0 }
data Model { pieces: List<ModelPiece>, skipped_cracks: Int = 0 }

fn Model.piece_to_crack(self, cut: Int) -> Int? {
  @pieces.find_where(each => {
    each.low < cut <= each.high and each.high - each.low + 1 >= model_min_piece_size
  })
}

// Returns whether the piece is resting, in which case a query has now scanned it.
fn Model.try_scan(edit self, at: Int) -> Bool {
  if @pieces[at].scans_left == 0 { return false }
  @pieces[at].scans_left -= 1
  @skipped_cracks += 1
  true
}

fn Model.query(edit self, cuts: [Int]) {
  var scanned: Int? = none
  for cut in cuts {
    at = @piece_to_crack(cut) else continue
    if scanned == at { continue }
    if @try_scan(at) {
      scanned = at
    } else {
      whole = @pieces[at]
      @pieces[at] = ModelPiece { low: whole.low, high: cut - 1 }
      @pieces.push(ModelPiece { low: cut, high: whole.high })
    }
  }
}

fn Model.stop_holder(edit self, at: Int) {
  if @try_scan(at) { return }
  @pieces[at].scans_left = 16 * 2.pow(@pieces[at].stops)
  @pieces[at].stops += 1
}

// Takes the step in both the model and the index.
fn Model.take_step(edit self, step: Step) {
  match step {
    :count(one, other) => {
      @query([min(one, other), max(one, other) + 1])
      expect count(Column, min(one, other), max(one, other)) == (one - other).abs() + 1
    }
    :list(one, other) => {
      (low, high) = (min(one, other), max(one, other))
      @query([low, high + 1])
      expect records(Column, low, high).sorted()
        == List.filled_by(high - low + 1, at => u32(low + at))
    }
    :tally(keys) => {
      edges = Set.of(keys.map(key => Int(key))).keys().sorted()
      @query(edges)
      expect tally(Column, edges) == plain.tally(ascending(model_keys), edges)
    }
    :stopped(cut, stage) => {
      @stop_holder(@piece_to_crack(cut) else return)
      stop_holder(cut, stage)
    }
    :stopped_behind_reader(cut) => {
      _ = @try_scan(@piece_to_crack(cut) else return)
      reader = hold_latch(cut, :read)
      stop_after_asking(cut)
      reader.finish()
    }
    :timed_out_behind_reader(cut) => {
      is_resting = @try_scan(@piece_to_crack(cut) else return)
      reader = hold_latch(cut, :read)
      found: Size? = tasks.limit_waits(1s, () => some(count(Column, 0, cut - 1))) catch _ { none }
      expect found == if is_resting { some(cut) } else { none }
      reader.finish()
    }
    // It never asks again, and nobody else should notice.
    :slow_behind_reader(cut) => {
      if @pieces[@piece_to_crack(cut) else return].scans_left > 0 { return }
      reader = hold_latch(cut, :read)
      _ = join_line(cut)
      reader.finish()
    }
  }
}

test "whichever queries are stopped, pieces rest and are cracked as in the model" (steps: Steps) {
  column = ascending(model_keys)
  with Column = new_in_batches(column, 3, Options { min_piece_size: model_min_piece_size }) {
    var model = Model { pieces: [ModelPiece { low: 0, high: model_keys - 1 }] }
    for (step, repeats) in steps {
      for _ in 0..repeats {
        model.take_step(step)
        expect Column.stats().piece_count == model.pieces.size
        expect Column.stats().skipped_cracks == model.skipped_cracks
      }
    }
  }
}
