// What the tools and the volcanoes do to the map.
import shading { Vec2, direction, vec2 }
import test_tabs { BrowserTab, css, wait }
import ../../picture/camera { Camera }
import ../../rules/airports { Airport }
import ../../rules/grid
import ../../traffic/handover { Handover }
import ../../weather/volcano { Volcano }
import ../../weather/wind
import ../../world { World }
import ./hands { drag }
import ./picture { brightest_near, color_at, is_crimson }
import ./tab { count_of, open_still_world, open_world, pixel_of, skip, usual_window }
import ../../picture/sectors

with test_tabs

// Whether a diverted flight's contrail crosses a half circle to the north of an airport.
fn is_reached_in_violet(tab: BrowserTab, airport: Airport) -> Bool {
  List
    .filled_by(50, k => color_at(tab, airport.place() + direction(-F32(k) / 16) * 100))
    .any(color => color.r > color.g + 20 and color.b > color.g + 40)
}

test "a drag smears ash, which diverts flights, and wiping clears it" {
  set_time_limit(10m)
  tab = open_world()
  (west, east) = (Airport.lisbon.place(), Airport.barcelona.place())
  expect not is_crimson(color_at(tab, west.mix(east, 0.75)))
  drag(tab, [pixel_of(west), pixel_of(east)])
  expect is_crimson(color_at(tab, west.mix(east, 0.75)))
  expect not is_reached_in_violet(tab, :bordeaux)
  skip(tab, 1s)
  expect count_of(tab, "diverted") == 10

  // Five of those land. One turns back, as the ash will have left Lisbon when it gets there.
  skip(tab, 2900ms)
  expect count_of(tab, "diverted") == 4 and is_reached_in_violet(tab, :bordeaux)

  tab.click("Wipe")
  expect tab.is_visible("Drag over ash to wipe it from the sky.")
  drag(tab, [pixel_of(west), pixel_of(east)])
  expect not is_crimson(color_at(tab, west.mix(east, 0.75)))
}

test "the sky can be wiped quite clean" {
  set_time_limit(10m)
  (tab, twin) = (open_still_world(), World.new())
  tab.press("2")
  drag(tab, [pixel_of(Airport.london.place())] + twin.plume.puffs.map(puff => pixel_of(puff.at)))
  skip(tab, 100ms)
  expect not is_crimson(color_at(tab, grid.project(9, 57.6)))
  expect tab.count(css(".city.closed")) == 0
}

test "a volcano that's woken sends up a plume" {
  set_time_limit(10m)
  tab = open_world()
  downwind = Volcano.vesuvius.place() + wind.at(Volcano.vesuvius.place(), World.new().now()) * 8
  expect not is_crimson(color_at(tab, downwind))
  tab.click("Vesuvius")
  expect tab.attribute("Vesuvius", "aria-pressed") == "true"
  skip(tab, 8s)
  expect is_crimson(color_at(tab, downwind))
}

// Whether a white line crosses the stretch between two places.
fn is_crossed_in_white(tab: BrowserTab, from: Vec2, to: Vec2) -> Bool {
  count = ((to - from).length() / Camera { window: usual_window }.scale()).to_int_clamped(1, 99)
  List
    .filled_by(count, k => color_at(tab, from.mix(to, F32(k) / F32(count))))
    .any(color => color.r > 150 and color.b > 150)
}

test "a drag pushes a sector's border, and the card can restore it" {
  set_time_limit(10m)
  tab = open_world()
  (inside, outside) = (grid.project(-10, 46), grid.project(-21, 47))
  new_edge = (outside - vec2(0, 170), outside - vec2(0, 60))
  expect not is_crossed_in_white(tab, new_edge.0, new_edge.1)
  tab.click("Borders")
  drag(tab, [pixel_of(inside), pixel_of(outside)])
  expect tab.is_visible("Biscay sector")
  expect is_crossed_in_white(tab, new_edge.0, new_edge.1)

  tab.click("Restore every border and limit")
  wait(100ms)
  expect not is_crossed_in_white(tab, new_edge.0, new_edge.1)
}

test "a border that would overfill a sector is dotted, and isn't yet in force" {
  set_time_limit(10m)
  tab = open_world()
  (inside, outside) = (grid.project(-10, 46), Airport.munich.place())
  var handover = Handover.new()
  handover.extend(:biscay, inside, outside)
  dots = sectors
    .borders_of(
      handover.wanted,
      (a, b) => (handover.wanted.owner(a) == :biscay) != (handover.wanted.owner(b) == :biscay),
    )
    .map(border => border.line.from)
    .filter(
      place => Airport.frankfurt.place().x - 300 < place.x < Airport.frankfurt.place().x - 100
    )

  tab.press("3")
  drag(tab, [pixel_of(inside), pixel_of(outside)])
  expect tab.texts(css(".sector.draining")) == ["9/16 draining"]
  expect dots.size > 6
    and dots.count(place => brightest_near(tab, place).b > 200) > dots.size * 2 / 3
}

test "the map can be moved, and is drawn again after the GPU has been lost" {
  set_time_limit(10m)
  tab = open_world()
  (land, sea) = (grid.project(31, 64), grid.project(-20, 45))
  expect color_at(tab, land).r > 19
  tab.press("4")
  drag(tab, [pixel_of(sea), pixel_of(land)])
  expect color_at(tab, land).r < 13

  tab.set_frame_rate(1)
  tab.lose_gpu(missing_for: 1s)
  wait(5s)
  expect color_at(tab, land).r < 13 and color_at(tab, land).b > 15
}
