// Reading the earlier form of saves. earlier_saves.tests has what the page does with it.

// What a valley may have in storage. `over_par` is a whole number, which may be below par too.
type Entry = missing | over_par(i8) | fraction(u8) | quoted(u8) | other(json.Sample)

test "each valley's best is read by itself, whatever the others hold" (entries: [Entry; 12]) {
  var members = List<Text>(), expected = List<Int?>()
  for index, level in levels {
    value: Text? = match entries[index] {
      :missing => none
      :over_par(extra) => "{level.par + extra}"
      :fraction(whole) => "{whole}.5"
      :quoted(whole) => json.quote("{whole}")
      :other(sample) => if sample.tree() is :number(_) { "null" } else { sample.tree().json() }
    }

    if value is some(text) { members.push("{json.quote(level.name)}:{text}") }
    expected.push(
      if entries[index] is :over_par(extra) and extra >= 0 { level.par + extra } else { none }
    )
  }

  scores = read_scores(`{"bests":{` + members.join(",") + "}}") else Scores()
  expect List.filled_by(levels.size, index => scores.best(:level(index + 1))) == expected
}

test "a whole number counts however it's spelled, and no odd value costs another valley its best" {
  (value, expected) = each<(Text, Int?)>(
    ("6.0", 6),
    ("1e1", 10),
    ("1e999", none),
    ("9".repeat(30), none),
    (`"\ud800"`, none),
    (`{"a":1,"a":2}`, none),
    ("[".repeat(200) + "]".repeat(200), none),
  )
  scores = read_scores(`{"bests":{"Follow the Shade":` + value + `,"The Ferry":7}}`) else Scores()
  expect scores.best(:level(1)) == expected and scores.best(:level(4)) == 7
}
