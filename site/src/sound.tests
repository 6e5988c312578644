import test_tabs
import ./player { start_walk }

test "M turns the sound off, and it stays off after a reload" with test_tabs {
  tab = start_walk()
  tab.press("m")
  tab.reload()
  tab.click("Set off")
  tab.click("Turn the sound on")
  expect tab.is_visible("Turn the sound off")
}
