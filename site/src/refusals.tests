// Where a refusal's reason is shown.
import test_tabs { css, wait }
import ./helpers { Player, canvas, in_the_cloud, start, start_run }
import ./rules/move_helpers { at }
import ./screen_helpers { is_on_screen, screens }

with test_tabs

const rooted = "You can only pick up tiles that you've laid since the last leap."

fn expect_in_view(player: Player, reason: Str, width: Int, height: Int) {
  toast = css(".toast", showing: reason)
  expect is_on_screen(player.tab.bounding_box(toast), width, height)
  expect not player.tab.overflows_horizontally(toast)
}

test "on a phone that's on its side, all of a refusal's reason is on the screen" {
  player = start(1, by_touch: true)
  (width, height) = each((640, 280), (568, 250))
  player.resize(width, height)
  player.tap(at(1, 4))
  expect_in_view(player, rooted, width, height)
}

test "so is a second refusal's, while the first is still up" {
  player = start_run(1, [], by_touch: true)
  player.resize(667, 320)
  for cell in [at(1, 4), at(12, 3)] { player.tap(cell) }
  expect_in_view(player, in_the_cloud, 667, 320)
}

test "on any screen, the newest reason is in view, whatever other messages are up" {
  set_time_limit(120s)
  player = start_run(1, [], by_touch: true)

  // These two saves give a notice that's as long as any.
  has_notice = each(false, true)
  if has_notice {
    player.store_older_text(`{"endless":{"is_open":true,"moves":["leap","leap"]}}`)
    player.store_text("[")
    player.tab.reload()
    wait(500ms)
  }

  player.tab.focus(canvas)
  player.press_all("right left enter enter enter")
  for _ in 0..10 { player.tab.press("right") }
  player.tab.press("enter")
  for (width, height) in screens {
    player.tab.resize(width, height)
    expect_in_view(player, in_the_cloud, width, height)
    expect player.tab.is_visible("OK") == has_notice

    // Whatever else shows has a button, which has to be in reach.
    for box in player.tab.bounding_boxes(css(".toast")) { expect is_on_screen(box, width, height) }
  }
}
