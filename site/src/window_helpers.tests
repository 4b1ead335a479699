// The window's size, and what shows in it.
import test_tabs { BrowserTab }

// Each size is a width and a height.
pub const phone = (390, 800)
pub const desktop = (1280, 800)
pub const usual_sizes = [phone, (740, 360), desktop]

// Whether every match is whole in a window of this size. With `count`, there have to be that many.
pub fn is_in_view(tab: BrowserTab, target: Str, size: (Int, Int), count: Int? = none) -> Bool {
  boxes = tab.bounding_boxes(target)
  boxes.size == (count else boxes.size) and boxes.all(box => {
    min(box.x, box.y) >= 0.0
      and box.x + box.width <= F64(size.0)
      and box.y + box.height <= F64(size.1)
  })
}
