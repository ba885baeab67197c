// One list of commands, for both the keys and the buttons.
import widgets/shortcuts { Command, Keys }
import ./history
import ./requests { Request }
import ./skill_box

// Those with buttons are functions, since the proof in app.stet can't follow a constant's keys.
pub fn regrouping() -> List<Command<Request>> {
  [
    Command { id: Request.change(:nest), label: "Nest", keys: "n" },
    Command { id: Request.change(:unnest), label: "Unnest", keys: "u" },
    Command { id: Request.change(:split), label: "Split", keys: "s" },
    Command { id: Request.change(:earlier), label: "Earlier", keys: "shift+up" },
    Command { id: Request.change(:later), label: "Later", keys: "shift+down" },
  ]
}

pub fn observing() -> List<Command<Request>> {
  [
    Command { id: Request.change(:toggle(:short)), label: "Downgrade", keys: "d" },
    Command { id: Request.change(:toggle(:pause)), label: "Pause", keys: "p" },
    Command { id: Request.change(:toggle(:step)), label: "Extra step", keys: "e" },
    Command { id: Request.change(:toggle(:wobble)), label: "Wobble", keys: "w" },
    Command { id: Request.change(:toggle(:fall)), label: "Fall", keys: "f" },
    Command { id: Request.change(:toggle(:missed)), label: "Missed", keys: "m" },
  ]
}

// Only her own routines have buttons for these two.
pub fn add_key() -> Keys { "a" }

pub fn removing() -> Command<Request> {
  Command { id: Request.remove, label: "Remove", keys: "delete" }
}

// These have no buttons. The arrows are the ones that word processors use for an outline.
const other_keys: List<Command<Request>> = [
  Command { id: Request.remove, label: "Remove", keys: "backspace" },
  Command { id: Request.change(:nest), label: "Nest", keys: "alt+shift+right" },
  Command { id: Request.change(:unnest), label: "Unnest", keys: "alt+shift+left" },
  Command { id: Request.change(:earlier), label: "Earlier", keys: "alt+shift+up" },
  Command { id: Request.change(:later), label: "Later", keys: "alt+shift+down" },
]

const all = regrouping() + observing() + [removing()] + other_keys

fn request_for(keys: Str) -> Request? { all.first_where(it => it.keys == keys)?.id }

// Whether this key does something to the selected row, or beside it.
pub fn acts_on_row(key: KeyEvent) -> Bool {
  keys = shortcuts.keys_of(key) else return false
  keys == add_key() or request_for(keys) is not none
}

// Runs the command that has this key, if any does. A `shortcuts.Listener` won't do, since the
// outline's tree takes the letters and arrows before one would hear them.
pub fn press(key: KeyEvent) {
  if key.in_text_field { return }
  keys = shortcuts.keys_of(key) else return
  match keys {
    "mod+z" => history.travel(:back)
    "mod+shift+z" | "mod+y" => history.travel(:forward)
    "escape" if skill_box.is_open => skill_box.finish()
    _ if keys == add_key() => skill_box.open()
    else => {
      request = request_for(keys) else return

      // Only a move goes on while its key is held.
      if not key.repeat or request is :change(:earlier | :later) { requests.make(request) }
    }
  }

  key.prevent_default()
  key.stop_propagation()
}
