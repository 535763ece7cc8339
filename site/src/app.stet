// A page for scrutineers, which follows each proxy vote to whoever casts it.
import icons { Icon }
import widgets/tabs
import widgets/tooltips
import ./state
import ./views/agenda { Agenda }
import ./views/limits { LimitsForm }
import ./views/summary { Summary }

view Page() {
  <div class="desk">
    <header class="masthead">
      <h1><Icon name={icons.waypoints}/>"Following the Proxy Votes"</h1>
      <p class="society">{state.meeting.title}</p>
    </header>
    <aside class="setup" aria-label="Questions and rules">
      <Agenda/>
      <LimitsForm/>
    </aside>
    <main>
      <tabs.Panel id="questions">
        <Summary/>
      </tabs.Panel>
    </main>
    <tooltips.Tooltips/>
  </div>
}
