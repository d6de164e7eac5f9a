// The keyboard. One list of commands feeds both the keys and the help sheet.
import widgets/shortcuts { Command }
import ./desert { Direction }
import ./drafting
import ./game
import ./navigation
import ./scout

pub type Control = send(Direction) | aim(Direction?) | undo | redo | restart | hint

pub const commands: List<Command<Control>> = [
  Command { id: :send(:north), label: "Drive north", keys: "up" },
  Command { id: :send(:east), label: "Drive east", keys: "right" },
  Command { id: :send(:south), label: "Drive south", keys: "down" },
  Command { id: :send(:west), label: "Drive west", keys: "left" },
  Command { id: :aim(:north), label: "Look north", keys: "shift+up" },
  Command { id: :aim(:east), label: "Look east", keys: "shift+right" },
  Command { id: :aim(:south), label: "Look south", keys: "shift+down" },
  Command { id: :aim(:west), label: "Look west", keys: "shift+left" },
  Command { id: :aim(none), label: "Stop looking", keys: "escape" },
  Command { id: :undo, label: "Undo", keys: "z" },
  Command { id: :redo, label: "Redo", keys: "y" },
  Command { id: :restart, label: "Restart", keys: "r" },
  Command { id: :hint, label: "Hint", keys: "h" },
]

type Revision = undo | redo

// A menu that has the focus keeps plain letters for itself, so these have a second set of keys.
const workshop_commands: List<Command<Revision>> = [
  Command { id: :undo, label: "Undo", keys: "z" },
  Command { id: :redo, label: "Redo", keys: "y" },
  Command { id: :undo, label: "Undo", keys: "mod+z" },
  Command { id: :redo, label: "Redo", keys: "mod+y" },
  Command { id: :redo, label: "Redo", keys: "mod+shift+z" },
]

var listener = shortcuts.Listener()

pub fn press(event: KeyEvent) {
  match navigation.screen {
    :play => press_in_play(event)
    :workshop => press_in_workshop(event)
    :waiting => {}
  }
}

fn press_in_workshop(event: KeyEvent) {
  revision = @listener.press(event, workshop_commands) else return
  match revision {
    :undo => drafting.undo_change()
    :redo => drafting.redo_change()
  }
}

fn press_in_play(event: KeyEvent) {
  control = @listener.press(event, commands) else return
  match control {
    // A key that's held a moment too long mustn't send the trucks on past a marker.
    :send(way) => if not event.repeat { game.send(way) }
    :aim(way) => game.take_aim(way)
    :undo => game.undo_order()
    :redo => game.redo_order()
    :restart => game.restart()
    :hint => scout.ask()
  }
}
