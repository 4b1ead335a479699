import ./drawing_helpers { Sketch }

test "a shelf is read back as it was written, in order" (valleys: [(Sketch, Text); 3]) {
  var shelf = Shelf {}
  for (sketch, name) in valleys { shelf.keep(sketch.drawing().trimmed(), name) }

  found = Shelf.read(shelf.write())
  expect found == shelf and found.names.keys() == shelf.names.keys()
}

test "renaming and removing leave the other valleys in their order" {
  var shelf = Shelf.read("valley=sh&sun=n&name=A\nvalley=sh&sun=e&name=B\nvalley=hs&sun=n")
  shelf.keep(Drawing.read("sh", "e"), "C")
  shelf.remove(Drawing.read("sh", "n"))
  expect shelf.write() == "valley=sh&sun=e&name=C\nvalley=hs&sun=n&name=Unnamed%20valley"
}

test "a line that can't be read costs no other valley its place" {
  damaged = each("", "null", "valley=sqh&sun=n", "valley=sh")
  shelf = Shelf.read("valley=sh&sun=n&name=A\n{damaged}\nvalley=x-xhs&sun=n&name=B")
  expect shelf.write() == "valley=sh&sun=n&name=A\nvalley=hs&sun=n&name=B"
}

test "a replacement takes its valley's place, unless it has its own or that valley has gone" {
  (former, latest, expected) = each(
    ("n", "w", "w New, e B, s C"),
    ("e", "w", "n A, w New, s C"),
    ("s", "w", "n A, e B, w New"),
    ("e", "e", "n A, e New, s C"),
    ("n", "s", "e B, s New"),
    ("s", "n", "n New, e B"),
    ("w", "w", "n A, e B, s C"),
    ("w", "e", "n A, e B, s C"),
    ("w", "se", "n A, e B, s C"),
  )
  var shelf = Shelf.read("valley=sh&sun=n&name=A\nvalley=sh&sun=e&name=B\nvalley=sh&sun=s&name=C")
  shelf.replace(Drawing.read("sh", former), Drawing.read("sh", latest), " New ")
  expect shelf.names.map((drawing, name) => "{drawing.sun.point} {name}").join(", ") == expected
}
