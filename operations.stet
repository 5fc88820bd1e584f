// The sixteen Boolean operations on a source bit and a destination bit.

import ./strips/words { repeated }

// `Op.of` relies on this order, in which a case's position is its truth table.
pub type Op =
  | clear
  | nor
  | erase
  | not_source
  | source_only
  | invert
  | xor
  | nand
  | intersect
  | xnor
  | keep
  | or_not_source
  | replace
  | or_not_destination
  | union
  | set

// Returns the bit that a copy leaves in the destination.
pub fn Op.apply(self, source: Bool, destination: Bool) -> Bool {
  match self {
    :clear => false
    :nor => not (source or destination)
    :erase => destination and not source
    :not_source => not source
    :source_only => source and not destination
    :invert => not destination
    :xor => source != destination
    :nand => not (source and destination)
    :intersect => source and destination
    :xnor => source == destination
    :keep => destination
    :or_not_source => destination or not source
    :replace => source
    :or_not_destination => source or not destination
    :union => source or destination
    :set => true
  }
}

// Returns the operation that does the same as `rule(source, destination)`.
pub fn Op.of(rule: pure fn(Bool, Bool) -> Bool) -> Op {
  claim every source: Bool, destination: Bool {
    result.apply(source, destination) == rule(source, destination)
  }

  without_source = Int(rule(false, false)) + 2 * Int(rule(false, true))
  with_source = Int(rule(true, false)) + 2 * Int(rule(true, true))
  Op.all[without_source + 4 * with_source]
}

// An operation on whole words. Every operation is an exclusive or of some of four terms: true, the
// source, the destination, and the two anded together. Each field is all ones if its term is used,
// so one loop with no branches serves all sixteen.
pub type WordOp { constant: u64, source: u64, destination: u64, both: u64 }

pub inline fn WordOp.of(op: Op) -> WordOp { word_ops[Int(op)] }

const word_ops = all_word_ops()

fn all_word_ops() -> [WordOp; 16] {
  var all = [terms_of(:clear); 16]
  for op in Op.all { all[Int(op)] = terms_of(op) }
  all
}

fn terms_of(op: Op) -> WordOp {
  neither = repeated(op.apply(false, false))
  source = repeated(op.apply(true, false))
  destination = repeated(op.apply(false, true))
  both = repeated(op.apply(true, true))
  WordOp {
    constant: neither,
    source: source ^ neither,
    destination: destination ^ neither,
    both: both ^ source ^ destination ^ neither,
  }
}

pub inline fn WordOp.apply(self, source: u64, destination: u64) -> u64 {
  @constant ^ (@source & source) ^ (destination & (@destination ^ (@both & source)))
}
