// What it means, in the page tests, for something to fit. Sizes are in the page's pixels.
import test_tabs { BoundingBox, BrowserTab, css }

fn is_between_sides(box: BoundingBox, frame: BoundingBox) -> Bool {
  frame.x <= box.x and box.x + box.width <= frame.x + frame.width
}

fn is_within(box: BoundingBox, frame: BoundingBox) -> Bool {
  is_between_sides(box, frame) and frame.y <= box.y and box.y + box.height <= frame.y + frame.height
}

fn window_box(width: Int, height: Int) -> BoundingBox {
  BoundingBox { x: 0, y: 0, width: F64(width), height: F64(height) }
}

// Every match is wholly in view in a window of this size, and the page doesn't scroll sideways.
pub fn expect_to_fit(tab: BrowserTab, target: Str, width: Int, height: Int) {
  expect not tab.overflows_horizontally(css("html"))
  for box in tab.bounding_boxes(target) { expect is_within(box, window_box(width, height)) }
}

// Every match is between the window's sides, though the page may have to be scrolled down to it.
pub fn expect_to_fit_across(tab: BrowserTab, target: Str, width: Int) {
  for box in tab.bounding_boxes(target) { expect is_between_sides(box, window_box(width, 0)) }
}

// How many of a dialog's buttons can be seen without scrolling it.
pub fn buttons_in_view(tab: BrowserTab) -> Int {
  frame = tab.bounding_box(css("dialog"))
  tab.bounding_boxes(css("dialog button")).count(button => is_within(button, frame))
}
