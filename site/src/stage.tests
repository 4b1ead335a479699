import test_tabs { BrowserTab, TestColor, css, open_tab, wait }

with test_tabs

const sun_color = TestColor { r: 255, g: 253, b: 240, a: 255 }

// The compass points at which the sun's disc is drawn.
fn suns_drawn(tab: BrowserTab) -> List<Text> {
  box = tab.bounding_box(css("canvas"))
  orbit = min(box.width, box.height) * 0.462
  points = [
    ("N", 0.0, -1.0), ("NE", 0.707, -0.707), ("E", 1.0, 0.0), ("SE", 0.707, 0.707), ("S", 0.0, 1.0),
    ("SW", -0.707, 0.707), ("W", -1.0, 0.0), ("NW", -0.707, -0.707),
  ]
  var found = List<Text>()
  for (name, x, y) in points {
    // This looks just above the letters.
    color = tab.color_at(
      css("canvas"),
      box.width / 2.0 + x * orbit,
      box.height / 2.0 + (y - 0.035) * orbit,
    )
    if color == sun_color { found.push(name) }
  }

  found
}

test "the first valley opens with the sun in the east" {
  tab = open_tab("/")
  wait(100ms)
  expect suns_drawn(tab) == ["E"]
}
