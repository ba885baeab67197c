import widgets/tabs
import widgets/tooltips
import ./desk
import ./samples { Routine }
import ./sheets { MySheet, TheirSheet }

view Page() {
  <div class="page">
    <header class="masthead">
      <h1>"Tenths Apart"</h1>
      <tabs.Tabs
        id="routines"
        aria-label="Routines"
        items={Routine.all}
        selected={desk.routine}
        on.select={desk.open_routine(value)}
      >
        view label(routine) { {routine.title} }
      </tabs.Tabs>
    </header>
    <main>
      <tabs.Panel id="routines">
        <div class="readings" key={desk.routine}>
          <MySheet/>
          <TheirSheet/>
        </div>
      </tabs.Panel>
    </main>
    <tooltips.Tooltips/>
  </div>
}
