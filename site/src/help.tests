import ./rules/route { longest_drop }
import ./rules/valley { lift_of }

fn numbers_for(kind: Kind) -> List<Int> {
  explanation(kind).words().list().filter_map(word => word.to_int())
}

test "the help gives the numbers that the rules use" {
  for kind in [Kind.meadow, :lake, :cliff] {
    expect numbers_for(kind) == [-lift_of(kind, false, false)]
  }

  expect numbers_for(:field) == [lift_of(:field, false, false), lift_of(:field, true, true)]
  expect numbers_for(:slope)
    == [lift_of(:slope, false, false), lift_of(:slope, true, true), Kind.slope.height]
  expect numbers_for(:ledge) == [1, longest_drop]
}
