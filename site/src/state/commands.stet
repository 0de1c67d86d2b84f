// The keyboard's shortcuts, and the help that lists them.
import widgets/shortcuts { Command }
import ./gesture
import ./project
import ./viewer

pub type Id = play | switch_corrections | undo | redo | help

pub const all: List<Command<Id>> = [
  Command { id: :play, label: "Play or stop", keys: "p" },
  Command { id: :switch_corrections, label: "Corrections on or off", keys: "c" },
  Command { id: :undo, label: "Undo", keys: "mod+z" },
  Command { id: :redo, label: "Redo", keys: "mod+shift+z" },
  Command { id: :help, label: "This help", keys: "?" },
]

pub var shows_help = false
var listener = shortcuts.Listener()

pub fn press(event: KeyEvent) {
  if gesture.is_dragging {
    if event.key == "Escape" { gesture.call_off() }
  } else if @listener.press(event, all) is some(id) {
    run(id)
  }
}

pub fn run(id: Id) {
  match id {
    :play => viewer.play_or_stop()
    :switch_corrections => viewer.set_corrected(not viewer.is_corrected)
    :undo => project.go_back()
    :redo => project.go_forward()
    :help => @shows_help = true
  }
}

pub fn close_help() { @shows_help = false }
