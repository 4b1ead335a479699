// The valleys, in the order that they teach the game. chart.stet has the key to their symbols.
import ./chart
import ./compass { Sun }
import ./valley { Valley }

// `par` is the fewest moves that reach the hut, which the tests confirm by searching.
pub data Level { name: Text, note: Text, sun: Sun, par: Int, chart: Text }

pub fn Level.start(self) -> Valley {
  chart.read(@chart, @sun) else panic("a level's chart is faulty")
}

pub const levels: List<Level> = [
  Level {
    name: "Follow the Shade",
    note: "A sled runs only on firm snow, and every move swings the sun. Keep to the boulder's shadow, and it will lead you round to the hut.",
    sun: :east,
    par: 6,
    chart: """
       T..
      .....
      S.o.H
      .....
       T..
      """,
  },
  Level {
    name: "Stepping Stones",
    note: "Snow stays firm for one move after its shadow has left. That's just long enough to cross from one boulder to the next.",
    sun: :northeast,
    par: 9,
    chart: """
       ..oH
      ......
      ..o...
      ..o.o.
       S...
      """,
  },
  Level {
    name: "Long Shadows",
    note: "The taller a thing is, the farther its shadow reaches. A spruce shades three squares.",
    sun: :northeast,
    par: 10,
    chart: """
        ...
       T..TH
      .......
      ..T....
      ..o....
       S....
        ...
      """,
  },
  Level {
    name: "The Ferry",
    note: "Drive into a crate to push it. It shades the snow beneath it, so you can follow it over any slush. The trick is knowing when to get off.",
    sun: :northwest,
    par: 7,
    chart: """
        ~..
       ~...H
      .......
      S#.....
      ......~
       ...~~
        .~~
      """,
  },
  Level {
    name: "Round the Corner",
    note: "A crate can't be pulled. To send it another way, ride its shadow round to another side.",
    sun: :east,
    par: 15,
    chart: """
        .H.
       .....
      ~~.....
      ~~~.o..
      .......
       S#...
        ...
      """,
  },
  Level {
    name: "Killing Time",
    note: "A sled can't wait. When the shadow that you need is hours away, find a way to spend them.",
    sun: :east,
    par: 16,
    chart: """
        .o.
       T....
      T..~...
      S.o~..H
      ..T....
       .....
        .o.
      """,
  },
  Level {
    name: "Special Delivery",
    note: "The crate can take you most of the way, once you've found how to get behind it.",
    sun: :south,
    par: 16,
    chart: """
        ...
       S#...
      .T...o.
      ..~~...
      ..T~.o.
       ....H
        ...
      """,
  },
  Level {
    name: "The Ford",
    note: "A crate goes on casting shade wherever you leave it. Set two down as the piers of a bridge.",
    sun: :southeast,
    par: 20,
    chart: """
        .~.
       ..~.H
      ......o
      ...To..
      .##~...
       S.~~.
        ..~
      """,
  },
  Level {
    name: "The Last Trees",
    note: "There are many ways through this wood, and most of them are long.",
    sun: :west,
    par: 22,
    chart: """
         .H.
       .......
       .......
      ...T.T...
      T.T.oT...
      ........o
       .......
       ...#...
         .S.
      """,
  },
  Level {
    name: "Meltwater Lake",
    note: "One crate will get you up the shore. The other can shade your way down the far side.",
    sun: :east,
    par: 26,
    chart: """
         ...
       ...#...
       .......
      .o.~~....
      S..~~~..H
      .#..~~.T.
       .......
       T.....o
         ..o
      """,
  },
  Level {
    name: "The Narrows",
    note: "Two streams, one gap, and two crates that keep getting in each other's way.",
    sun: :northwest,
    par: 30,
    chart: """
         ...
       .T....H
       .......
      ~~.....TT
      .~~..~~..
      ......~~~
       ##.....
       S..o...
         .oo
      """,
  },
  Level {
    name: "The Longest Day",
    note: "Three crates, and four and a half turns of the sun. The stove is lit.",
    sun: :southwest,
    par: 36,
    chart: """
         .H.
       ...#...
       o~...~.
      .T~T.....
      .#..o....
      ......~..
       ~~...~.
       ...#...
         .ST
      """,
  },
]

// Scores are saved under these names.
expect Set.of(levels.map(level => level.name)).size == levels.size
