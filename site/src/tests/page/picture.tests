// What the GPU draws. A twin of the page's world says where to look.
import shading { Vec2, direction, vec2 }
import test_tabs { BrowserTab, TestColor, css, wait }
import ../../picture/aprons
import ../../picture/camera { Camera }
import ../../picture/sectors
import ../../rules/airports { Airport }
import ../../rules/chart { Chart, Sector }
import ../../rules/grid
import ../../traffic/census { Census }
import ../../world { World }
import ../scenes { lone_strokes }
import ./tab { open_world, pixel_of, skip, usual_window }

with test_tabs

pub fn color_at(tab: BrowserTab, place: Vec2) -> TestColor {
  pixel = pixel_of(place)
  tab.color_at(css("canvas"), F64(pixel.x), F64(pixel.y))
}

// The brightest pixel at or next to a place, since a thin mark may fall between pixels.
pub fn brightest_near(tab: BrowserTab, place: Vec2) -> TestColor {
  reach = Camera { window: usual_window }.scale()
  [vec2(0, 0), vec2(1, 0), vec2(0, 1), vec2(-1, 0), vec2(0, -1)]
      .map(offset => color_at(tab, place + offset * reach))
      .max_by(color => color.r + color.g + color.b)
    else TestColor {}
}

pub fn is_crimson(color: TestColor) -> Bool { color.r > 60 and color.r > color.g * 3 / 2 }

test "the map has land and sea where Europe does" {
  set_time_limit(10m)
  tab = open_world()
  (sahara, russia) = (grid.project(0, 34.8), grid.project(44, 60))
  (atlantic, black_sea) = (grid.project(-20, 45), grid.project(36, 43.3))
  expect [sahara, russia].all(place => color_at(tab, place).r > 19)
  expect [atlantic, black_sea].all(place => color_at(tab, place).r < 13)
}

test "the cloud is crimson where its puffs are, and nowhere else" {
  set_time_limit(10m)
  tab = open_world()
  grown = World.new().plume.puffs.filter(puff => 60 < puff.age < 220)
  expect grown.size > 20 and grown.all(puff => is_crimson(color_at(tab, puff.at)))
  expect not is_crimson(color_at(tab, grid.project(44, 60)))
}

test "aircraft are where the world has them, with a blue trail if direct and a gold one if not" {
  set_time_limit(10m)
  (tab, twin) = (open_world(), World.new())
  for stroke in lone_strokes(twin, 0, :direct) {
    expect brightest_near(tab, stroke.place(0.15)).r > 150
  }

  for stroke in lone_strokes(twin, 3, :direct) {
    color = brightest_near(tab, stroke.fix)
    expect color.b > 80 and color.b > color.r + 20
  }

  for stroke in lone_strokes(twin, 3, :detour) {
    color = brightest_near(tab, stroke.fix)
    expect color.r > 100 and color.r > color.b + 10
  }
}

test "the airport that holds most flights is a swollen disc, with an orange dot for each" {
  set_time_limit(10m)
  (tab, twin) = (open_world(), World.new())
  apron = Census.of(twin.dispatcher).aprons.max_by(each => each.held) else panic("no airports")
  unit = Camera { window: usual_window }.unit()
  expect apron.held > 5 and apron.held != apron.boarding
  colors = aprons.dots_of(apron).map(dot => brightest_near(tab, dot.place(unit)))
  expect colors.count(color => color.r > 200 and color.b < 110) == apron.held
  expect colors.count(color => color.b > 150) == apron.boarding

  radius = aprons.radius_for(aprons.crowd_of(apron)) * unit
  expect brightest_near(tab, apron.airport.place() + vec2(radius, 0)).r > 170
}

fn is_green(color: TestColor, at_least: Int) -> Bool {
  color.g >= at_least and color.g > color.r + 25
}

test "borders are drawn between the sectors, and glow around a full one" {
  set_time_limit(10m)
  (tab, twin) = (open_world(), World.new())
  heats = Sector.all.map(sector => sectors.heat_of(twin.airspace(), sector))
  borders = sectors.borders_of(Chart.usual(), (_, _) => true)
  quiet = borders.filter(
    border => border.left == Int(Sector.atlantic) and border.right == Int(Sector.portugal)
  )
  full = borders.filter(border => heats[border.left] == 1 and 300 < border.line.from.y < 3600)
  expect quiet.size > 9 and full.size > 9

  color = brightest_near(tab, quiet[quiet.size / 2].line.from)
  expect is_green(color, 55) and not is_green(color, 110)
  expect List
      .filled_by(9, k => full[k * full.size / 9].line.from)
      .count(place => is_green(brightest_near(tab, place), 110))
    >= 5
}

test "the sky is hatched in red where ash is about to come" {
  set_time_limit(10m)
  (tab, twin) = (open_world(), World.new())
  (ash, now) = (twin.airspace().forecast, twin.now())
  ahead = List.filled_by(grid.cell_count, cell => grid.center(cell)).filter(place => {
    ash.has_ash(grid.cell_at(place), now + 12)
      and ash.has_ash(grid.cell_at(place), now + 6)
      and twin.plume.puffs.all(puff => (puff.at - place).length() > puff.radius(0) + 90)
  })

  expect ahead.size > 3
  for place in ahead[..3] {
    expect [-12.0, 0, 12].any(shift => brightest_near(tab, place + F32(shift)).r > 45)
  }
}

fn is_lamplit(color: TestColor) -> Bool { color.r > 50 and color.r > color.b }

test "night darkens the east first, and lights its towns" {
  set_time_limit(10m)
  tab = open_world()

  // No gold contrail passes east of Kazan, which an arrow key brings into the window.
  tab.press_in(css("canvas"), "right")
  wait(100ms)
  shift = vec2(usual_window.x / 10 * Camera { window: usual_window }.scale(), 0)
  (east, west) = (grid.project(44, 60) - shift, grid.project(-3, 34.3) - shift)
  suburbs = List.filled_by(
    30,
    k => Airport.kazan.place() - shift + direction(F32(k) / 12 - 1.2) * (45 + F32(k % 4) * 10),
  )
  expect color_at(tab, east).r > 24 and not suburbs.any(place => is_lamplit(color_at(tab, place)))

  tab.press("f")
  skip(tab, 10s)
  expect color_at(tab, east).r < 16 and color_at(tab, west).r > 24
  expect suburbs.any(place => is_lamplit(color_at(tab, place)))
}
