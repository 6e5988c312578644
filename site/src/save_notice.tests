import test_tabs { BrowserTab, css, open_tab, role, wait }
import ./player { go_around, open_touch_tab }
import ./rules/routes

with test_tabs

const notice = role(:alert)

// Whether the notice is all in view, in a line or two, and over none of these.
fn is_notice_clear_of(tab: BrowserTab, others: Str, width: Int, height: Int) -> Bool {
  box = tab.bounding_box(notice)
  is_in_view = box.x >= 0.0
    and box.y >= 0.0
    and box.x + box.width <= F64(width)
    and box.y + box.height <= F64(height)

  is_in_view
    and box.height < 50.0
    and not tab.overflows_horizontally(notice)
    and not tab.bounding_boxes(others).any(other => other.overlaps(box))
}

// How many of a dialog's buttons can be seen without scrolling it.
fn buttons_in_view(tab: BrowserTab) -> Int {
  frame = tab.bounding_box(css("dialog"))
  tab.bounding_boxes(css("dialog button")).count(button => {
    button.y >= frame.y and button.y + button.height <= frame.y + frame.height
  })
}

fn walk_without_storage(tab: BrowserTab) {
  tab.set_storage_full(true)
  tab.click("Set off")
  go_around(tab)
}

test "on an upright phone, the notice that the game can't be saved leaves the arrows clear" {
  (width, height) = each((390, 844), (360, 640))
  tab = open_touch_tab(width, height)
  walk_without_storage(tab)
  expect is_notice_clear_of(tab, css(".touch-pad button, #garden"), width, height)
  for arrow in ["Slither left", "Slither right", "Spring"] { tab.tap(arrow) }
}

test "the notice leaves all of the pause menu's buttons clear, and the card's" {
  set_time_limit(120s)
  (width, height, has_touch) = each((1280, 720, false), (844, 390, true))
  tab = if has_touch { open_touch_tab(width, height) } else { open_tab("/") }
  tab.resize(width, height)
  tab.set_frame_rate(10)
  walk_without_storage(tab)
  tab.click("Pause")
  expect is_notice_clear_of(tab, css("dialog .stack button"), width, height)
  expect buttons_in_view(tab) == 4
  player.visit(tab, "The Lily Pond")
  player.cross(tab, routes.at_par[0])
  wait(2s)
  expect is_notice_clear_of(tab, css("dialog .stack button"), width, height)
  expect buttons_in_view(tab) == 3
  tab.click("Try again")
}
