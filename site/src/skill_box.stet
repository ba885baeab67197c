// The box in which she finds skills to add.
import widgets/combobox
import widgets/toasts
import ./desk
import ./requests
import ./search
import ./selection
import ./skills { Skill }

const no_match = "No skill in the code has that in its name."

pub var is_open = false

pub fn open() {
  if not desk.is_own { return requests.refuse(:fixed_skills) }
  @is_open = true
  Window.focus("skill-name")
}

pub fn put_away() { @is_open = false }

// She has finished with the box, so the keys go back to the outline.
pub fn finish() {
  put_away()
  selection.focus_outline()
}

// The matches are in a row beside the field, where they can't cover the outlines.
pub view SkillBox() {
  var typed = ""
  live matches = search.skills_matching(@typed)
  live list = combobox.choices(@matches, mode: :always_open, on.pick: add(value))

  fn add(skill: Skill) {
    if requests.make(:add(skill)) { @typed = "" }
  }

  fn press(key: KeyEvent) {
    if key.key == "Escape" { return finish() }
    if @list.press(key) or key.key != "Enter" or @typed.is_blank() { return }
    toasts.show(no_match)
  }

  <div class="skill-box">
    <input
      id="skill-name"
      role="combobox"
      aria-label="Skill to add"
      aria-autocomplete="list"
      aria-expanded={@list.is_showing}
      aria-controls={@list.id}
      aria-activedescendant={@list.active_id}
      placeholder="Skill to add"
      autocomplete="off"
      spellcheck="false"
      autofocus
      value={edit @typed}
      on.input={@list.start_over()}
      on.keydown={press(event)}
    />
    <div class="matches">
      if @typed.is_blank() {
        <p>"Type any part of a name. Enter adds the highlighted skill, and ↓ goes to the next."</p>
      } else {
        <combobox.Listbox list={@list} no_options={no_match} popup_label="Matching skills">
          view row(skill) { {skill.label} <small>" {skill.grade.letter}"</small> }
        </combobox.Listbox>
      }
    </div>
    <button class="ghost small" on.click={finish()}>"Done" <kbd>"Esc"</kbd></button>
  </div>
}
