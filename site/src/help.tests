import test_tabs { css }
import ./helpers { start }
import ./rules/route { longest_drop }
import ./rules/valley { lift_of }

fn numbers_for(kind: Kind) -> List<Int> {
  explanation(kind).words().list().filter_map(word => word.to_int())
}

test "the help gives the numbers that the rules use" {
  for kind in [Kind.meadow, :lake, :cliff] {
    expect numbers_for(kind) == [-lift_of(kind, false, false)]
  }

  expect numbers_for(:field) == [lift_of(:field, false, false), lift_of(:field, true, true)]
  expect numbers_for(:slope)
    == [lift_of(:slope, false, false), lift_of(:slope, true, true), Kind.slope.height]
  expect numbers_for(:ledge) == [1, longest_drop]
}

test "the help says that tiles can be laid in flight" with test_tabs {
  tab = start(1).tab
  tab.click("How to play")
  expect tab.has_text(css(".help"), "While the chick glides, you can lay the tiles that are left")
}

test "the help explains the Endless Valley, with the numbers that the rules use" with test_tabs {
  tab = start(1).tab
  tab.click("How to play")
  for words in [
    "earns 4 tiles",
    "stops growing at 4 steps",
    "from 1 to 9999",
    "a marker at the edge",
  ] {
    expect tab.has_text(css(".help"), words)
  }
}
