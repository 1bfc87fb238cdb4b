// The title, the time, and what the fleet is doing. The counts double as the map's legend.
import ./clock
import ./controls { DelaysButton, Playback }
import ./session

pub view Board() {
  <header class="board panel">
    <h1>"Around the Ash Cloud"</h1>
    <div class="clock">
      <time>{clock.time_of(session.census.now)}</time>
      <Playback/>
      <DelaysButton/>
    </div>
    <dl class="fleet">
      <div class="direct"><dt>"Flying direct"</dt><dd>{session.census.direct}</dd></div>
      <div class="detour"><dt>"On a detour"</dt><dd>{session.census.detouring}</dd></div>
      <div class="diverted"><dt>"Diverted"</dt><dd>{session.census.diverted}</dd></div>
      <div class="held"><dt>"Held at the gate"</dt><dd>{session.census.held()}</dd></div>
      <div class="boarding"><dt>"Boarding"</dt><dd>{session.census.boarding()}</dd></div>
    </dl>
    <p class="legend"><span>"9/9"</span>"A sector's aircraft, and its limit"</p>
  </header>
}
