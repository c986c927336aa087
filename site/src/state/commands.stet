// What the keyboard can do from anywhere on the page.
import widgets/shortcuts { Command }
import ./dragging
import ./editor
import ./playback
import ./recorder

pub type Action =
  | play
  | step_back
  | step_forward
  | previous_event
  | next_event
  | record
  | undo
  | redo
  | back_out
  | help

pub const all: List<Command<Action>> = [
  Command { id: :play, label: "Play or pause", keys: "p" },
  Command { id: :step_back, label: "Back a millisecond", keys: "," },
  Command { id: :step_forward, label: "Forward a millisecond", keys: "." },
  Command { id: :previous_event, label: "Previous event", keys: "[" },
  Command { id: :next_event, label: "Next event", keys: "]" },
  Command { id: :record, label: "Record a touch", keys: "r" },
  Command { id: :undo, label: "Undo", keys: "mod+z" },
  Command { id: :redo, label: "Redo", keys: "mod+shift+z" },
  Command { id: :back_out, label: "Cancel a drag, a recording or a preview", keys: "escape" },
  Command { id: :help, label: "Show this help", keys: "?" },
]

var listener = shortcuts.Listener()
pub var shows_help = false

pub fn press(event: KeyEvent) {
  if @listener.press(event, all) is some(action) { run(action) }
}

pub fn run(action: Action) {
  match action {
    :play => playback.toggle()
    :step_back => playback.seek(playback.now - 1)
    :step_forward => playback.seek(playback.now + 1)
    :previous_event => playback.previous_moment()
    :next_event => playback.next_moment()
    :record => recorder.toggle()
    :undo => editor.undo_step()
    :redo => editor.redo_step()
    :back_out => back_out()
    :help => @shows_help = not @shows_help
  }
}

fn back_out() {
  if recorder.is_on {
    recorder.stop()
  } else if dragging.is_under_way {
    dragging.cancel()
  } else {
    editor.leave_preview()
  }
}
