import icons { Icon }
import widgets/tabs
import widgets/toasts
import widgets/tooltips
import ./beam { Beam }
import ./code_book { CodeBook }
import ./commands
import ./desk
import ./detail { Detail }
import ./gap_panel { GapPanel, Scoreboard }
import ./gutter { Gutter }
import ./samples { Routine }
import ./sheets { Sheet }
import ./toolbar { Toolbar }

view Page() {
  <div class="page" on.keydown={commands.press(event)}>
    <Masthead/>
    <main>
      <tabs.Panel id="routines" class="desk">
        <Scoreboard class="scoreboard"/>
        <Workspace key={desk.routine}/>
        <GapPanel class="why"/>
      </tabs.Panel>
      <CodeBook/>
    </main>
    <toasts.ToastList/>
    <tooltips.Tooltips/>
  </div>
}

view Workspace() {
  <div class="workspace">
    <p class="intro">
      <b>"{desk.routine.gymnast} on beam, as two judges read it. "</b>
      "Drag your rows to regroup them, or select one and use the buttons or keys."
    </p>
    <Beam/>
    <Toolbar/>
    <div class="readings">
      <Sheet side={:mine}/>
      <Gutter/>
      <Sheet side={:theirs}/>
    </div>
    <Detail/>
  </div>
}

view Masthead() {
  <header class="masthead">
    <h1>"Tenths Apart"</h1>
    <tabs.Tabs
      id="routines"
      aria-label="Routines"
      items={Routine.all}
      selected={desk.routine}
      on.select={desk.open_routine(value)}
    >
      view label(routine) { {routine.title} }
    </tabs.Tabs>
    <a class="code-link" href="#code">"The code"</a>
    <HistoryButtons/>
  </header>
}

view HistoryButtons() {
  <div class="history">
    <button class="ghost small" disabled={not desk.can_undo} on.click={desk.travel(:back)}>
      <Icon name={icons.undo_2}/>"Undo"
    </button>
    <button class="ghost small" disabled={not desk.can_redo} on.click={desk.travel(:forward)}>
      <Icon name={icons.redo_2}/>"Redo"
    </button>
    <button class="ghost small" disabled={not desk.is_changed} on.click={desk.start_over()}>
      <Icon name={icons.rotate_ccw}/>"Start over"
    </button>
  </div>
}
