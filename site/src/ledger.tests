const noon = Moment.checked_from_ms(1_800_000_000_000) else panic("that's a time")

fn entries_of(pairs: [(Key, Text)]) -> Entries { Map.of(pairs, pair => pair) }

test "a held change shows, until another tab saves that very thing" {
  (mine, theirs) = (Key.trip("A"), Key.trip(each("A", "B")))
  var ledger = Ledger(entries_of([(mine, "first")]))
  ledger.hold(:put(mine, "second"))
  ledger.hold(:put(mine, "held"))
  ledger.catch_up(entries_of([(mine, "first"), (theirs, "later")]))
  expect ledger.entries() == entries_of([(mine, "held"), (theirs, "later")])
  expect ledger.held.size == if mine == theirs { 0 } else { 1 }
}

test "all that's held of a valley goes if another tab has deleted it, even unseen and again" {
  (drawing, id) = (Drawing.read("sh", "n"), "made/n/sh")
  var before = Entries()
  if each(false, true) { before[:card(id)] = "deleted 1" }
  var ledger = Ledger(before), other = Ledger(before)
  for key in [Key.card(id), :best(id, 1), :trip(id), :trip("B")] { ledger.hold(:put(key, "held")) }

  ledger.catch_up(before)
  expect ledger.held.size == 4
  other.hold_deletion_first(drawing, noon)
  ledger.catch_up(other.entries())
  expect ledger.held == [:put(:trip("B"), "held")]
}

test "a deletion takes its valley out of what earlier versions saved, and leaves all else" {
  (gone, kept) = (`{"level":"made/n/sh","route":[]}`, `{"level":"made/e/sh","route":["east"]}`)
  (bookmark, bookmark_left) = each((gone, ""), (kept, kept))
  var ledger = Ledger(entries_of([
    (:earlier(:valleys), "valley=xsh&sun=n&name=A\nnull\nvalley=sh&sun=e&name=B"),
    (:earlier(:scores), `{"bests":{"made/n/sh":1,"made/e/sh":1}}`),
    (:earlier(:routes), "{gone}\nnull\n{kept}"),
    (:earlier(:bookmark), bookmark),
    (:best("made/n/sh", 3), ""),
    (:best("made/e/sh", 3), ""),
    (:trip("made/n/sh"), "[]"),
  ]))
  ledger.hold(:put(:best("made/n/sh", 1), ""))
  ledger.hold_deletion_first(Drawing.read("sh", "n"), noon)
  expect ledger.entries() == entries_of([
    (:earlier(:valleys), "\nnull\nvalley=sh&sun=e&name=B"),
    (:earlier(:scores), `{"bests":{"made/e/sh":1}}`),
    (:earlier(:routes), "null\n{kept}"),
    (:earlier(:bookmark), bookmark_left),
    (:best("made/e/sh", 3), ""),
    (:card("made/n/sh"), "deleted 1800000000000"),
  ])
}
