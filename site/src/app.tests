// The page as it opens. Its other tests are in tests/page.
import test_tabs { css, open_tab, wait }
import ./rules/airports { Airport }
import ./rules/chart { Chart, Sector }
import ./world { World }
import ./tests/page/hands { drag, tap }
import ./tests/page/tab { count_of, open_world, pixel_of }

with test_tabs

test "a browser with no GPU is told so" {
  expect open_tab("/").is_visible("This page needs WebGPU.")
}

test "the board accounts for the whole fleet" {
  set_time_limit(10m)
  (tab, twin) = (open_world(is_drawn: false), World.new())
  var counts = [0; 4]
  for id, craft in twin.dispatcher.fleet() {
    flight = twin.dispatcher.flights[id]
    column = if craft is :flying(_) {
      Int(flight.manner != :direct)
    } else {
      2 + Int(flight.ready >= twin.now())
    }

    counts[column] += 1
  }

  expect tab.texts(css(".fleet div")) == [
    "Flying direct {counts[0]}",
    "On a detour {counts[1]}",
    "Diverted 0",
    "Held at the gate {counts[2]}",
    "Boarding {counts[3]}",
  ]
  expect counts.sum() == 440 and counts.all(count => count > 20)
}

test "the clock runs, stops while paused, and hurries on fast forward" {
  set_time_limit(10m)
  tab = open_world(is_drawn: false)
  expect tab.texts(css("time")) == ["14:48"]
  wait(800ms)
  expect tab.texts(css("time")) == ["14:54"]
  tab.press("p")
  wait(800ms)
  expect tab.texts(css("time")) == ["14:54"]
  tab.click("Pause")
  tab.click("Fast forward")
  wait(800ms)
  expect tab.texts(css("time")) == ["15:12"]
}

test "each sector's label counts the aircraft in it, and a city under ash is marked" {
  set_time_limit(10m)
  (tab, twin) = (open_world(is_drawn: false), World.new())
  usual = Chart.usual()
  expect tab.texts(css(".sector")) == Sector.all.map(sector => {
    inside = twin.dispatcher.fleet().count(
      craft => craft is :flying(passage) and usual.owner(passage.fix_at(twin.now()).cell) == sector
    )
    "{inside}/{sector.usual_limit}"
  })

  expect tab.texts(css(".city.closed")) == ["Oslo"]
  (label, pixel) =
    (tab.bounding_box(css(".city", text: "Rome")), pixel_of(Airport.rome.place()).to_f64())
  expect label.x < pixel.x < label.x + label.width and 0 < label.y - pixel.y < 25
}

test "README.md's first thing to try goes as it says, soon after the page opens or later" {
  set_time_limit(10m)
  tab = open_world(is_drawn: false)
  wait(each(1s, 20s))
  tab.press("p")
  drag(tab, [pixel_of(Airport.lisbon.place()), pixel_of(Airport.barcelona.place())])
  expect tab.texts(css(".city.closed")).has("Madrid") and count_of(tab, "diverted") == 0

  tab.press("p")
  wait(1s)
  tab.press("p")
  expect count_of(tab, "diverted") > 0

  tap(tab, pixel_of(Airport.madrid.place()))
  expect tab.texts(css("h2")) == ["Madrid departures"]
  tab.click(css("tbody tr:first-child button"))
  expect tab.texts(css(".facts div"))[0] == "Cause Ash"

  tab.press("d")
  expect tab.texts(css("tbody tr > :first-child")).has("Ash")
}
