// The words that the page paints. stage.tests checks where they're painted.
import test_tabs { wait }
import ./draw/pen { Lettering }
import ./helpers { start }
import ./lettering_helpers { BlankLettering, next_signs }
import ./rules/move_helpers { at, over_the_lake }

with test_tabs, Lettering = BlankLettering {}

// The signs that have heights, each time that they change in this many frames.
fn heights_over(frames: Int) -> List<Text> {
  var stages = List<Text>()
  for _ in 0..frames {
    reached =
      next_signs().split_text(", ").list().filter(sign => sign.has('(') or sign.has('[')).join(", ")
    if stages.last() != reached { stages.push(reached) }
  }

  stages
}

test "each sign has its tile's lift, and the chick's height if it can get there" {
  set_time_limit(120s)
  player = start(1)
  expect next_signs()
    == "−1 ▲5, −1, −1 ▲6, −1 (3), −1, −1 (4), land 5–6, −1 (3), land 4–5, −1 (4), −1 (3), −1, −1, −3, "
      + "5, 6, 5"
  player.click(at(4, 3))
  expect next_signs()
    == "−1 ▲5, −1, −1 ▲6, −1 [3], −1, −1 [4], land 5–6, −1 (3), land 4–5 [5], −1 (4), −1 (3), −1, −1, −3, "
      + "+2 [5], 5, 6, 5"
}

test "a lake changes the sign on the field beside it, when it's tried and once it's laid" {
  set_time_limit(120s)
  player = start(2)
  before = next_signs()
  expect before.contains("+2 (10), −3, land 2–3, +2 (8)") and before.ends_with("−1, 6, 6, 7")
  player.tab.click("Lake")
  player.point_at(at(4, 3))
  tried = next_signs()
  expect tried == before.replace("+2 (10)", "+1 (9)").replace("6, 6, 7", "−3 (6), 6, 6, 7")
  player.click(at(4, 3))
  player.tab.hover("Hint")
  expect next_signs() == tried
  player.tab.click("Undo")
  expect next_signs() == before
}

test "in flight, the heights ahead stay as they were and those behind go" {
  set_time_limit(120s)
  player = start(1)
  player.click(at(4, 3))
  player.tab.click("Leap")
  expect heights_over(9) == [
    "−1 [3], −1 [4], −1 (3), land 4–5 [5], −1 (4), −1 (3), +2 [5]",
    "−1 [3], −1 [4], −1 (3), land 4–5 [5], +2 [5]",
    "−1 [3], land 4–5 [5], +2 [5]",
    "land 4–5 [5], +2 [5]",
    "land 4–5 [5]",
  ]

  // Once it has landed, only the tiles ahead and the plumes that are left have signs.
  wait(1s)
  expect next_signs() == "−1, −1 ▲6, −1, land 5–6, −1, −3, 6, 5"
}

test "on the route, a sign has the height that the chick will have, though it could be higher" {
  set_time_limit(120s)
  player = start(5)
  player.click(at(4, 3))
  expect player.advice().starts_with("Ready to leap: 4 → 6 → 5 → 4 → 4,")
  expect next_signs().contains("land 4–5 (7) [4]")
}

test "while the chick comes down, only its ledge has a height" {
  set_time_limit(120s)
  player = start(4)
  player.play(over_the_lake)
  player.tab.click("Leap")
  expect heights_over(10)[2..] == ["−1 (1), −1 (2), land 3–4 [3]", "land 3–4 [3]", "−1 (1), −1 (2)"]
}

test "the route's heights are on tags, with a white number only where the chick could be higher" {
  set_time_limit(120s)
  player = start(4)
  player.play(over_the_lake[..2])
  player.point_at(at(4, 3))
  expected = "−1 (3), −1 (4), −3 [3], −1 [6], −1 (5), land 3–4 (5) [3]"
  expect player.tab.is_disabled("Leap") and heights_over(1) == [expected]
  player.click(at(4, 3))
  expect player.tab.is_enabled("Leap") and heights_over(1) == [expected]
  expect next_signs().contains(", +3 ▲1, ")
}
