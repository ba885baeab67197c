import widgets/tabs
import widgets/toasts
import widgets/tooltips
import ./commands
import ./desk
import ./detail { Detail }
import ./gap_panel { GapPanel }
import ./gutter { Gutter }
import ./samples { Routine }
import ./sheets { Sheet }
import ./toolbar { Toolbar }

view Page() {
  <div class="page" on.keydown={commands.press(event)}>
    <header class="masthead">
      <h1>"Tenths Apart"</h1>
      <tabs.Tabs
        id="routines"
        aria-label="Routines"
        items={Routine.all}
        selected={desk.routine}
        on.select={desk.open_routine(value)}
      >
        view label(routine) { {routine.title} }
      </tabs.Tabs>
    </header>
    <main>
      <tabs.Panel id="routines" class="desk">
        <div>
          <Toolbar/>
          <div class="readings" key={desk.routine}>
            <Sheet side={:mine}/>
            <Gutter/>
            <Sheet side={:theirs}/>
          </div>
          <Detail/>
        </div>
        <GapPanel/>
      </tabs.Panel>
    </main>
    <toasts.ToastList/>
    <tooltips.Tooltips/>
  </div>
}
