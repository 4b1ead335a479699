// What a valley may have in storage. `over_par` is a whole number, which may be below par too.
type Entry = missing | over_par(i8) | fraction(u8) | quoted(u8) | other(json.Sample)

test "each valley's best is read by itself, whatever the others hold" (entries: [Entry; 12]) {
  var members = List<Text>(), expected = List<Int?>()
  for index, level in levels {
    value: Text? = match entries[index] {
      :missing => none
      :over_par(extra) => "{level.par + extra}"
      :fraction(whole) => "{whole}.5"
      :quoted(whole) => json.quote("{whole}")
      :other(sample) => if sample.tree() is :number(_) { "null" } else { sample.tree().json() }
    }

    if value is some(text) { members.push("{json.quote(level.name)}:{text}") }
    expected.push(
      if entries[index] is :over_par(extra) and extra >= 0 { level.par + extra } else { none }
    )
  }

  scores = read_scores(`{"bests":{` + members.join(",") + "}}") else Scores()
  expect levels.map(level => scores.best(level)) == expected
}
