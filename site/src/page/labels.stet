// The words on the map: cities, volcanoes, and how full each sector is. They're ordinary elements
// that lie over the canvas.
import shading { Vec2 }
import ../picture/aprons
import ../picture/choice { label_of }
import ../traffic/census { Apron, Load }
import ../weather/volcano { Volcano }
import ./pointer
import ./session

pub view Labels() {
  <div class="labels" class.far={session.camera.is_far()}>
    for load in session.census.loads key load.sector {
      if label_of(load, session.camera) is some(middle) {
        <SectorLabel load={load} place={middle}/>
      }
    }
    for apron in session.census.aprons key apron.airport { <CityLabel apron={apron}/> }
    for volcano in Volcano.all { <VolcanoButton volcano={volcano}/> }
  </div>
}

view Pin(place: Vec2, children: view()) {
  live pixel = session.camera.pixel_of(place)

  <div class="pin" style.left="{@pixel.x.round()}px" style.top="{@pixel.y.round()}px">
    children()
  </div>
}

view SectorLabel(load: Load, place: Vec2) {
  <Pin place={place}>
    <span class="sector" class.full={load.count == load.limit} class.draining={load.is_draining}>
      "{load.count}/{load.limit}"
      if load.is_draining { " draining" }
    </span>
  </Pin>
}

// A city's name keeps just below its airport, as that swells.
view CityLabel(apron: Apron) {
  live drop =
    aprons.radius_for(aprons.crowd_of(apron)) * session.camera.unit() / session.camera.scale()

  <Pin place={apron.airport.place()}>
    <span
      class="city"
      class.minor={apron.airport.traffic < 5}
      class.closed={apron.is_closed}
      style.top="{@drop.round()}px"
    >
      {apron.airport.city}
    </span>
  </Pin>
}

view VolcanoButton(volcano: Volcano) {
  live is_erupting = session.erupting.has(volcano)

  <Pin place={volcano.place()}>
    <button
      class="plain volcano"
      aria-label={volcano.title}
      aria-pressed={@is_erupting}
      data-tip="{if @is_erupting { "Still" } else { "Wake" }} {volcano.title}"
      on.click={pointer.click_volcano(event, volcano)}
    >
      <svg viewBox="0 0 16 16" aria-hidden="true"><path d="M1 13 6 3l2 1.5L10 3l5 10z"/></svg>
    </button>
  </Pin>
}
