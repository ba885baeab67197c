// All that the browser keeps: her readings of the samples, and her own routines.
import page
import storage
import ./desk
import ./notebook { Notebook }
import ./own_routines { Name, OwnRoutine }
import ./pairs { Pair }
import ./samples { Routine, first_sample }

// One of her own routines is known by its id.
pub type Choice = sample(Routine) | own(Text)

live saved_samples = storage.slot("notebook", Notebook {}, on.outside_change: desk.catch_up())

// Each is a record of its own, so that nothing that any tab does to one can touch another.
live saved_own = storage.records<OwnRoutine>("routines", on.outside_change: desk.catch_up())

pub live own: Map<Text, OwnRoutine> = @saved_own.all
pub live is_loading = @saved_own.is_loading
pub live unreadable_count = @saved_own.unreadable.size

// The id of the own routine that this tab has open, so that it's open again after a reload. None is
// saved as "", which is how earlier versions of the page saved it.
live saved_id = storage.slot<Text>("open", "", area: :session, shows_notice: false)
pub live open_id: Text? = if @saved_id.value == "" { none } else { @saved_id.value }

// The routine to open as the page starts.
pub fn first_choice() -> Choice {
  if @open_id is some(id) { :own(id) } else { :sample(first_sample) }
}

pub fn remember_open(choice: Choice) {
  @saved_id.set(if choice is :own(id) { id } else { "" })
}

pub fn pair_of(choice: Choice) -> Pair? {
  match choice {
    :sample(routine) => @saved_samples.value.pair_of(routine)
    :own(id) => @own.get(id)?.pair
  }
}

pub fn write(choice: Choice, pair: Pair) {
  match choice {
    :sample(routine) => @saved_samples.change(it => it.write(routine, pair.mine))
    :own(id) => @saved_own.change(id, it => it.pair = copy pair)
  }
}

// Returns the new routine's id.
pub fn create(gymnast: Name, colleague: Name) -> Text {
  id = page.uuid()
  @saved_own.set(id, OwnRoutine(gymnast, colleague, @own))
  id
}

pub fn rename(id: Str, gymnast: Name, colleague: Name) {
  @saved_own.change(id, it => it = OwnRoutine { ..it, gymnast, colleague })
}

pub fn delete(id: Str) { @saved_own.remove(id) }
