import icons { Icon }
import widgets/dialog
import widgets/tabs
import widgets/toasts
import widgets/tooltips
import ./beam { Beam }
import ./code_book { CodeBook }
import ./commands
import ./comparison
import ./desk
import ./detail { Detail }
import ./gap_panel { GapPanel, Scoreboard }
import ./gutter { Gutter }
import ./history
import ./library { Choice }
import ./requests
import ./samples { Routine }
import ./scrolling
import ./sheets { Sheet }
import ./shelf { DeleteButton, RenameButton, Shelf }
import ./toolbar { Toolbar }

// Nothing on the page deletes a routine without asking.
claim before library.delete(_) { dialog.confirm returned true }

view Page() {
  <div class="page" on.keydown={commands.press(event)} on.pointerover={comparison.check_pointer()}>
    <Masthead/>
    <main>
      <tabs.Panel id="routines" class="desk" aria-label="{desk.gymnast}’s routine">
        if not desk.is_loading {
          <Scoreboard class="scoreboard"/>
          <Workspace key={desk.choice}/>
          <GapPanel class="why"/>
        }
      </tabs.Panel>
      <CodeBook/>
    </main>
    <dialog.ConfirmDialog/>
    <toasts.ToastList/>
    <tooltips.Tooltips/>
  </div>
}

view Workspace() {
  <div class="workspace">
    <div class="intro">
      <b>"{desk.gymnast} on beam, as two judges read it. "</b>
      if desk.choice is :own(id) {
        <RenameButton id={id}/>
      } else {
        "Drag your rows to regroup them, or select one and use the buttons or keys."
      }
    </div>
    // In her own routines the picture can grow, which mustn't move a button from under the pointer.
    if desk.is_own {
      <Toolbar/>
      <Beam/>
    } else {
      <Beam/>
      <Toolbar/>
    }
    <div class="readings" style.--toolbar-room="{scrolling.toolbar_room}px">
      <Sheet side={:mine}/>
      <Gutter/>
      <Sheet side={:theirs}/>
    </div>
    <Detail/>
  </div>
}

view Masthead() {
  <header class="masthead">
    <h1>"Tenths Apart"</h1>
    <tabs.Tabs
      id="routines"
      aria-label="Routines"
      items={Routine.all.map(it => Choice.sample(it))}
      selected={desk.choice}
      on.select={desk.open(value)}
    >
      view label(choice) {
        if choice is :sample(routine) { {routine.title} }
      }
    </tabs.Tabs>
    <Shelf/>
    <HistoryButtons/>
  </header>
}

view HistoryButtons() {
  <div class="history">
    <a class="code-link" href="#code">"The code"</a>
    <button class="ghost small" disabled={not history.can_undo} on.click={history.travel(:back)}>
      <Icon name={icons.undo_2}/>"Undo"
    </button>
    <button class="ghost small" disabled={not history.can_redo} on.click={history.travel(:forward)}>
      <Icon name={icons.redo_2}/>"Redo"
    </button>
    if desk.choice is :own(id) {
      <DeleteButton id={id}/>
    } else {
      <button
        class="ghost small"
        disabled={not desk.is_changed}
        on.click={requests.make(:start_over)}
      >
        <Icon name={icons.rotate_ccw}/>"Start over"
      </button>
    }
  </div>
}
