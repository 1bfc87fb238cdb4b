import shading { Vec2, vec2 }
import test_tabs { BrowserTab, TestColor, css, open_blank_tab, open_tab, wait }
import ./rules/grid

with test_tabs

const window: Vec2 = vec2(960, 600)

fn open_world() -> BrowserTab {
  tab = open_blank_tab()
  tab.add_gpu()
  tab.resize(960, 600)
  tab.visit("/")
  wait(50ms)
  tab
}

fn color_at(tab: BrowserTab, place: Vec2) -> TestColor {
  pixel = Camera { window }.pixel_of(place)
  tab.color_at(css("canvas"), F64(pixel.x), F64(pixel.y))
}

test "a browser with no GPU is told so" {
  expect open_tab("/").is_visible("This page needs WebGPU.")
}

test "the map has land and sea where Europe does" {
  set_time_limit(2m)
  tab = open_world()
  (sahara, russia) = (grid.project(0, 34.8), grid.project(44, 60))
  (atlantic, black_sea) = (grid.project(-20, 45), grid.project(36, 43.3))
  expect [sahara, russia].all(place => color_at(tab, place).r > 24)
  expect [atlantic, black_sea].all(place => color_at(tab, place).r < 16)
}

fn is_crimson(color: TestColor) -> Bool { color.r > 60 and color.r > color.g * 3 / 2 }

test "the cloud is crimson where its puffs are, and nowhere else" {
  set_time_limit(2m)
  tab = open_world()
  grown = World.new().plume.puffs.filter(puff => 60 < puff.age < 220)
  expect grown.size > 20 and grown.all(puff => is_crimson(color_at(tab, puff.at)))
  expect not is_crimson(color_at(tab, grid.project(44, 60)))
}
