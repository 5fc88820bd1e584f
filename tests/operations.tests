import bitgrid { Op }

// The results for a source and a destination of 00, 01, 10 and 11.
fn truth_table(op: Op) -> Text {
  inputs = [(false, false), (false, true), (true, false), (true, true)]
  inputs.map(((source, destination)) => "{Int(op.apply(source, destination))}").join("")
}

test truth_table {
  :clear              => "0000"
  :intersect          => "0001"
  :source_only        => "0010"
  :replace            => "0011"
  :erase              => "0100"
  :keep               => "0101"
  :xor                => "0110"
  :union              => "0111"
  :nor                => "1000"
  :xnor               => "1001"
  :invert             => "1010"
  :or_not_destination => "1011"
  :not_source         => "1100"
  :or_not_source      => "1101"
  :nand               => "1110"
  :set                => "1111"
}

test "an operation can be found by its rule" {
  expect Op.of((source, destination) => destination and not source) == :erase
  for op in Op.all {
    expect Op.of((source, destination) => op.apply(source, destination)) == op
  }
}
