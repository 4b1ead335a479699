// A drawing with its name, as a link carries it.
import unicode
import url
import ./drawing { Drawing }

pub const longest_name = 30

pub data Design { drawing: Drawing, name: Text = "" }

// The part of a link that follows its question mark.
pub fn Design.query(self) -> Text {
  "valley={@drawing.rows()}&sun={@drawing.sun.point}&name={@name.percent_encode()}"
}

pub fn is_link(query: Str) -> Bool {
  url.find_param(query, "valley") is not none or url.find_param(query, "sun") is not none
}

pub fn Design.read(query: Str) -> Design {
  rows = url.find_param(query, "valley") else ""
  point = url.find_param(query, "sun") else ""
  Design { drawing: Drawing.read(rows, point), name: url.find_param(query, "name") else "" }
}

// This counts characters as a reader does, so it never parts a letter from its accent.
pub fn cut_short(name: Str) -> Text {
  var kept = "", count = 0
  for character in unicode.graphemes(name) {
    if count == longest_name { break }
    kept.add(character)
    count += 1
  }

  kept
}

// What a valley with this name is called.
pub fn title(name: Str) -> Text {
  kept = cut_short(unicode.trim(name))
  if kept.is_empty() { "Unnamed valley" } else { unicode.trim(kept) }
}
