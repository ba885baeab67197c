// Her own routines in the browser's storage. Each is a record of its own, so that nothing that any
// tab does to one can touch another.
import icons { Icon }
import page
import storage
import widgets/dialog
import widgets/toasts
import ./desk
import ./own_routines { Name, OwnRoutine, max_routines }
import ./pairs { Pair }

live saved = storage.records<OwnRoutine>("routines", on.outside_change: desk.catch_up())

pub live all: Map<Text, OwnRoutine> = @saved.all
pub live is_loading = @saved.is_loading
pub live unreadable_count = @saved.unreadable.size

// Says so if there's no room for another routine.
pub fn check_room() -> Bool {
  if own_routines.has_room(@all) { return true }
  toasts.show("This browser keeps {max_routines} routines at most. Delete one to make room.")
  false
}

// Returns the new routine's id, or none if it's refused.
pub fn create(gymnast: Name, colleague: Name) -> Text? {
  if not check_room() { return none }
  id = page.uuid()
  @saved.set(id, OwnRoutine(gymnast, colleague, @all))
  id
}

pub fn rename(id: Str, gymnast: Name, colleague: Name) {
  @saved.change(id, it => it = OwnRoutine { ..it, gymnast, colleague })
}

pub fn write(id: Str, pair: Pair) { @saved.change(id, it => it.pair = copy pair) }

pub view DeleteButton(id: Str) {
  <button class="ghost small" on.click={ask_to_delete(id)}>
    <Icon name={icons.trash_2}/>"Delete routine"
  </button>
}

action ask_to_delete(id: Text) {
  skip if running

  routine = copy (@all.get(id) else return)
  is_confirmed = await dialog.confirm(
    "Delete {routine.gymnast}’s routine?",
    detail: "Your reading and {routine.colleague}’s both go, and this can’t be undone.",
    accept: "Delete",
    is_destructive: true,
  )
  if is_confirmed { delete(id) }
}

pub fn delete(id: Str) {
  @saved.remove(id)
  desk.forget(id)
}
