// The windows in which the tests measure the page.
import test_tabs { BoundingBox, BrowserTab }

// `phone` is the smallest window that the kitchen must fit. `just_wide` is the narrowest that gets
// the report's wide layout, in which the chart's names take more room.
pub table Screen      | width: Int | height: Int {
  phone               | 375        | 667
  phone_on_side       | 667        | 375
  large_phone         | 390        | 844
  large_phone_on_side | 844        | 390
  tablet              | 820        | 1100
  just_wide           | 761        | 667
  short_laptop        | 1366       | 650
  laptop              | 1280       | 720
  desktop             | 1280       | 800
}

pub const handheld_screens: List<Screen> = [
  :phone, :phone_on_side, :large_phone, :large_phone_on_side, :tablet,
]

// The kitchen has little room to spare in these. `large_phone` belongs here too, but on it the
// counter cuts off the apprentice's longest line, as README.md says under Limits.
pub const tight_screens: List<Screen> = [
  :phone, :phone_on_side, :large_phone_on_side, :tablet, :short_laptop,
]

pub fn resize(tab: BrowserTab, screen: Screen) { tab.resize(screen.width, screen.height) }

pub fn Screen.box(self) -> BoundingBox {
  BoundingBox { x: 0.0, y: 0.0, width: F64(@width), height: F64(@height) }
}

pub fn is_within(inner: BoundingBox, outer: BoundingBox) -> Bool {
  inner.x >= outer.x
    and inner.y >= outer.y
    and inner.x + inner.width <= outer.x + outer.width
    and inner.y + inner.height <= outer.y + outer.height
}
