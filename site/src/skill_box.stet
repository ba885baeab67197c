// The box in which she finds skills to add.
import widgets/combobox
import widgets/toasts
import ./desk
import ./search
import ./skills { Skill }

const no_match = "No skill in the code has that in its name."

// The matches are in a row beside the field, where they can't cover the outlines.
pub view SkillBox() {
  var typed = ""
  live matches = search.skills_matching(@typed)
  live list = combobox.choices(@matches, mode: :always_open, on.pick: add(value))

  fn add(skill: Skill) {
    if desk.add(skill) { @typed = "" }
  }

  fn press(key: KeyEvent) {
    if key.key == "Escape" { return desk.stop_adding() }
    if @list.press(key) or key.key != "Enter" or @typed.is_blank() { return }
    toasts.show(no_match)
  }

  <div class="skill-box">
    <input
      id="skill-name"
      role="combobox"
      aria-label="Skill to add"
      aria-autocomplete="list"
      aria-expanded={@list.is_showing}
      aria-controls={@list.id}
      aria-activedescendant={@list.active_id}
      placeholder="Skill to add"
      autocomplete="off"
      spellcheck="false"
      autofocus
      value={edit @typed}
      on.input={@list.start_over()}
      on.keydown={press(event)}
    />
    <div class="matches">
      if @typed.is_blank() {
        <p>"Type any part of a name. Enter adds the highlighted skill, and ↓ goes to the next."</p>
      } else {
        <combobox.Listbox list={@list} no_options={no_match} popup_label="Matching skills">
          view row(skill) { {skill.label} <small>" {skill.grade.letter}"</small> }
        </combobox.Listbox>
      }
    </div>
    <button class="ghost small" on.click={desk.stop_adding()}>"Done" <kbd>"Esc"</kbd></button>
  </div>
}
