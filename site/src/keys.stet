// The keyboard.
import widgets/shortcuts { Command }
import ./compass { Direction }
import ./game
import ./workshop

pub type Order = steer(Direction) | undo | restart | hint | look(Int)

// These lists aren't constants, since the proof of app.stet's rule can't read a constant's keys.
pub live commands: List<Command<Order>> = [
  Command { id: :steer(:north), label: "Go north", keys: "up" },
  Command { id: :steer(:west), label: "Go west", keys: "left" },
  Command { id: :steer(:south), label: "Go south", keys: "down" },
  Command { id: :steer(:east), label: "Go east", keys: "right" },
  Command { id: :undo, label: "Undo", keys: "z" },
  Command { id: :restart, label: "Restart", keys: "r" },
  Command { id: :hint, label: "Hint", keys: "h" },
  Command { id: :look(1), label: "Look further ahead", keys: "e" },
  Command { id: :look(-1), label: "Look less far", keys: "q" },
]

live alternatives: List<Command<Order>> = [
  Command { id: :steer(:north), label: "Go north", keys: "w" },
  Command { id: :steer(:west), label: "Go west", keys: "a" },
  Command { id: :steer(:south), label: "Go south", keys: "s" },
  Command { id: :steer(:east), label: "Go east", keys: "d" },
  Command { id: :undo, label: "Undo", keys: "mod+z" },
]

live in_maker: List<Command<Order>> = [
  Command { id: :undo, label: "Undo", keys: "z" },
  Command { id: :undo, label: "Undo", keys: "mod+z" },
]

var listener = shortcuts.Listener()

pub fn press(key: KeyEvent) {
  if game.is_opening { return }
  if workshop.is_open {
    if @listener.press(key, @in_maker) == :undo { workshop.undo_step() }
    return
  }

  order = @listener.press(key, @commands + @alternatives) else return
  match order {
    :steer(direction) => game.steer(direction)
    :undo => game.undo_move()
    :restart => game.restart()
    // A held key would go back before the advice could be read.
    :hint => if not key.repeat { game.ask_for_hint() }
    :look(step) => game.look_ahead(game.moves_ahead + step)
  }
}
