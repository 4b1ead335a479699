import ./drawing_helpers { Sketch, small }

test "a link is read back as the drawing and the name that it was made from" (
  sketch: Sketch,
  name: Text,
) {
  for called in [name, "Åsa's <b> & co #1", "a+b %41 =?\n"] {
    design = Design { drawing: sketch.drawing(), name: called }
    expect is_link(design.query()) and Design.read(design.query()) == design
  }
}

test "a link has the owner's form, in any order and among other parameters" {
  ferry = Design { drawing: Drawing.read(small, "n"), name: "The Ferry" }
  expect ferry.query() == "valley={small}&sun=n&name=The%20Ferry"
  expect Design.read("par=3&name=The+Ferry&sun=n&valley={small}&x") == ferry
  expect not is_link("") and not is_link("name=Ann&valleys=sh")
}

test "a title has up to 30 characters, and is never blank" {
  expect title(each("", "  ", "\u{a0}\n")) == "Unnamed valley"
  letter = each("a", "Å", "A\u{30a}", "🛷", "🇳🇴")
  expect title(" " + letter.repeat(30)) == letter.repeat(30)
  expect title(letter.repeat(31)) == letter.repeat(30)
  expect title(letter.repeat(29) + " b") == letter.repeat(29)
}

test "a title that's passed on stays the same" (name: Text) {
  expect title(title(name)) == title(name)
}
