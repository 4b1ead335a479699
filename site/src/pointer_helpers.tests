// Presses and strokes, by a mouse or a finger.
import test_tabs { BrowserTab }

// A point of an element, in pixels from its top left corner.
pub data Spot { target: Text, left: F64, top: F64 }

pub type Device = mouse | finger

// Presses on the first spot and leaps to each of the others, without letting go.
pub fn Device.hold(self, tab: BrowserTab, spots: [Spot]) {
  for index, spot in spots {
    if self == :mouse {
      tab.point_at(spot.target, spot.left, spot.top)
      if index == 0 { tab.pointer_down() }
    } else if index == 0 {
      tab.finger_down(spot.target, spot.left, spot.top)
    } else {
      tab.finger_move(spot.target, spot.left, spot.top)
    }
  }
}

pub fn Device.stroke(self, tab: BrowserTab, spots: [Spot]) {
  @hold(tab, spots)
  if self == :mouse { tab.pointer_up() } else { tab.finger_up() }
}

pub fn Device.press(self, tab: BrowserTab, spot: Spot) { @stroke(tab, [spot]) }

// `second` is the same place as `first`, in the element that the first press puts there.
pub fn Device.double_press(self, tab: BrowserTab, first: Spot, second: Spot) {
  if self == :mouse {
    tab.point_at(first.target, first.left, first.top)
    tab.double_click(first.target)
  } else {
    @press(tab, first)
    @press(tab, second)
  }
}

pub fn Spot.touch(self, tab: BrowserTab, finger: Int = 1) {
  tab.finger_down(@target, @left, @top, finger: finger)
}

pub fn Spot.slide_east(self, tab: BrowserTab, pixels: F64, finger: Int = 1) {
  tab.finger_move(@target, @left + pixels, @top, finger: finger)
}
