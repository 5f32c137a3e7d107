// Pressing by mouse or by finger, for tests that should hold for both.
import test_tabs { BrowserTab, css }

pub type Pointer = mouse | finger

// `x` and `y` are in pixels, from the element's top left corner.
pub fn Pointer.press(self, tab: BrowserTab, selector: Str, x: F64 = 20.0, y: F64 = 20.0) {
  match self {
    :finger => tab.finger_down(css(selector), x, y)
    :mouse => {
      tab.point_at(css(selector), x, y)
      tab.pointer_down()
    }
  }
}

pub fn Pointer.move_to(self, tab: BrowserTab, selector: Str) {
  match self {
    :finger => tab.finger_move(css(selector), 20.0, 20.0)
    :mouse => tab.point_at(css(selector), 20.0, 20.0)
  }
}

pub fn Pointer.release(self, tab: BrowserTab) {
  match self {
    :finger => tab.finger_up()
    :mouse => tab.pointer_up()
  }
}
