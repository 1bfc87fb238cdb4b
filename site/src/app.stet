// The page: it finds a GPU, lays out the map and its panels, and passes on the keys.
import browser
import gpu
import widgets/shortcuts
import widgets/tooltips { Tooltips }
import ./page/board { Board }
import ./page/controls { Toolbar }
import ./page/cursor { Cursor }
import ./page/labels { Labels }
import ./page/open_card { ChosenCard }
import ./page/pointer { Surface }
import ./page/session

var screen: HTMLCanvasElement? = none
var has_gpu: Bool? = none
var listener = shortcuts.Listener()

// A browser may take its GPU away, as after a long sleep, and then have none for a while.
task find_gpu {
  loop {
    @has_gpu = await gpu.start()
    if @has_gpu == true {
      await gpu.lost()
      @has_gpu = none
    }

    await sleep(2s)
  }
}

task play {
  run while @has_gpu == true and @screen is some(canvas)

  await session.play(canvas)
}

view Page() {
  <main
    class="dark"
    on.keydown={
      if cursor.is_moved_by(event) { cursor.move(event) }
      if @listener.press(cursor.without_shift(event), controls.commands) is some(action) {
        controls.run(action)
      }
    }
  >
    <Surface>
      <Map/>
      if @has_gpu != false { <Labels/> }
    </Surface>
    if @has_gpu == false {
      <p class="no-gpu panel">"This page needs WebGPU."</p>
    } else {
      <div class="side-panels">
        <Board/>
        if session.card is some(card) { <ChosenCard card={card}/> }
        <Toolbar/>
      </div>
      if cursor.position is some(pixel) { <Cursor pixel={pixel}/> }
    }
    <Tooltips/>
  </main>
}

view Map() {
  <canvas
    id="map"
    role="img"
    aria-label="A map of Europe, where aircraft fly around a crimson cloud of volcanic ash"
    tabindex="0"
    on.mount={@screen = element}
    on.keydown={cursor.press_on_map(event)}
    on.keyup={if not event.shift { cursor.lift() }}
    on.blur={cursor.lift()}
  ></canvas>
}
