// The controls that list her own routines, and that make, name and delete one.
import icons { Icon }
import widgets/dialog
import widgets/menus
import widgets/toasts
import ./desk
import ./library
import ./own_routines { Name, max_name_length, max_routines, name_from }

pub view Shelf() {
  var is_naming = false

  fn create(gymnast: Name, colleague: Name) {
    // Another tab may have taken the last place while she was typing.
    if not check_room() { return }
    @is_naming = false
    desk.open(:own(library.create(gymnast, colleague)))
  }

  <div class="shelf">
    <RoutineMenu/>
    <button class="ghost small" disabled={library.is_loading} on.click={@is_naming = check_room()}>
      <Icon name={icons.plus}/>"New routine"
    </button>
    if @is_naming {
      <NamesDialog
        title="New routine"
        accept="Create"
        on.accept={create(value.0, value.1)}
        on.close={@is_naming = false}
      />
    }
  </div>
}

// Says so if there's no room for another routine.
fn check_room() -> Bool {
  if own_routines.has_room(library.own) { return true }
  toasts.show("This browser keeps {max_routines} routines at most. Delete one to make room.")
  false
}

view RoutineMenu() {
  <menus.Menu class="ghost small" class.current={desk.is_own} popup_class="routines">
    view label() { "My routines" <Icon name={icons.chevron_down}/> }

    for (id, routine) in own_routines.newest_first(library.own) key id {
      // Delete here would seem to mean this routine, and mustn't change the one that's open.
      <menus.RadioItem
        checked={desk.choice == :own(id)}
        on.click={desk.open(:own(id))}
        on.keydown={if event.key is "Delete" | "Backspace" { event.stop_propagation() }}
      >
        <span class="entry">
          <b>{routine.gymnast}</b>
          <small>
            " with {routine.colleague}, {routine.pair.size().with_noun("skill", "skills")}"
          </small>
        </span>
      </menus.RadioItem>
    }
    if library.own.is_empty() { <p>"None yet. Choose New routine to enter one."</p> }
    if library.unreadable_count > 0 {
      <p>"{library.unreadable_count} more can’t be read, and will be left as saved."</p>
    }
  </menus.Menu>
}

pub view RenameButton(id: Str) {
  var is_naming = false

  <button class="link" on.click={@is_naming = true}>"Change names"</button>
  if @is_naming {
    <NamesDialog
      title="Change names"
      accept="Save"
      first_gymnast={desk.gymnast}
      first_colleague={desk.colleague}
      on.accept={
        library.rename(id, value.0, value.1)
        @is_naming = false
      }
      on.close={@is_naming = false}
    />
  }
}

view NamesDialog(
  title: Str,
  accept: Str,
  first_gymnast: Str = "",
  first_colleague: Str = "",
  on.accept: (Name, Name),
  on.close,
) {
  var gymnast: Text = first_gymnast
  var colleague: Text = first_colleague
  var was_tried = false

  fn submit() {
    @was_tried = true
    first = name_from(@gymnast) else return Window.focus("gymnast")
    second = name_from(@colleague) else return Window.focus("colleague")
    on.accept((first, second))
  }

  <dialog.Dialog aria-label={title} on.close={on.close()}>
    <form on.submit={submit()}>
      <h2>{title}</h2>
      <NameField id="gymnast" label="Gymnast" text={edit @gymnast} is_checked={@was_tried}/>
      <NameField id="colleague" label="Colleague" text={edit @colleague} is_checked={@was_tried}/>
      <footer>
        <button type="button" on.click={on.close()}>"Cancel"</button>
        <button class="primary">{accept}</button>
      </footer>
    </form>
  </dialog.Dialog>
}

view NameField(id: HtmlName, label: Str, edit text: Text, is_checked: Bool) {
  is_refused = is_checked and name_from(@text) is none

  <label>
    {label}
    <input
      id={id}
      aria-label={label}
      aria-invalid={is_refused}
      autocomplete="off"
      value={edit @text}
    />
    if is_refused {
      <small class="danger" role="alert">
        "A name needs 1 to {max_name_length} characters, apart from spaces at its ends."
      </small>
    }
  </label>
}

pub view DeleteButton(id: Str) {
  <button class="ghost small" on.click={ask_to_delete(id)}>
    <Icon name={icons.trash_2}/>"Delete routine"
  </button>
}

action ask_to_delete(id: Text) {
  skip if running

  routine = copy (library.own.get(id) else return)
  is_confirmed = await dialog.confirm(
    "Delete {routine.gymnast}’s routine?",
    detail: "Your reading and {routine.colleague}’s both go, and this can’t be undone.",
    accept: "Delete",
    is_destructive: true,
  )
  if not is_confirmed { return }
  library.delete(id)
  desk.forget(id)
}
