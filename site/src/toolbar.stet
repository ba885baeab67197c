// The buttons that change the selected row.
import widgets/shortcuts { Command }
import ./commands
import ./desk
import ./requests { Request }
import ./scrolling
import ./selection
import ./skill_box { SkillBox }

pub view Toolbar() {
  <div
    class="tools"
    class.stuck={scrolling.is_toolbar_stuck}
    class.for-theirs={desk.is_own and selection.side == :theirs}
  >
    // A click leaves the focus in the outline, so that the arrow keys go on working.
    <div class="buttons" on.mousedown.prevent={}>
      <div role="group" aria-label="Regroup the selected row">
        for command in commands.regrouping() key command.label { <Tool command={command}/> }
      </div>
      <div role="group" aria-label="Observe the selected skill">
        for command in commands.observing() key command.label { <Tool command={command}/> }
      </div>
      if desk.is_own { <OwnTools/> }
    </div>
    if skill_box.is_open { <SkillBox/> }
  </div>
}

view OwnTools() {
  <div class="own" role="group" aria-label="Change the routine">
    <button
      class="small"
      class.inviting={desk.is_empty}
      aria-label="Add skill"
      aria-expanded={skill_box.is_open}
      on.click={skill_box.open()}
    >
      "Add skill"
      <shortcuts.KeyCaps keys={commands.add_key()}/>
    </button>
    <Tool command={commands.removing()}/>
    <button
      class="small"
      class.idle={desk.mine == desk.theirs}
      on.click={requests.make(:copy_mine)}
    >
      "Copy my reading"
    </button>
    <p class="changing" role="status">
      if selection.side == :mine {
        "Changing your reading"
      } else {
        "Changing {desk.colleague}’s reading"
      }
    </p>
  </div>
}

// A button that doesn't apply can still be pressed, and then says why.
view Tool(command: Command<Request>) {
  <button
    class="small"
    class.idle={not requests.can_make(command.id)}
    aria-label={command.label}
    aria-pressed={is_on(command.id)}
    on.click={requests.make(command.id)}
  >
    {command.label}
    <shortcuts.KeyCaps keys={command.keys}/>
  </button>
}

fn is_on(request: Request) -> Bool? {
  :change(:toggle(observation)) = request else return none
  row = selection.row else return false
  row.id is not :series(_)
    and desk.reading(selection.side).entries[row.span.from].seen.has(observation)
}
