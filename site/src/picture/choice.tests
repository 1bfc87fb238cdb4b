import random
import shading { vec2 }
import ../tests/scenes { clear_world }
import ../traffic/timetable

test "a tap on a sector's label chooses it, though another's border is waiting to cover it" {
  var seen = World.new()
  label = Census.of(seen.dispatcher).loads[Int(Sector.alps)].middle else panic("it has cells")
  seen.extend(:biscay, Airport.bordeaux.place(), label)
  seen.take_edits()
  expect seen.dispatcher.handover.draining == [:biscay]
  expect choice_at(label, seen, Camera {}) == Choice.sector(:alps)
}

test "every label chooses the sector that it counts, however the borders are pushed" {
  set_time_limit(2m)
  var seen = World.new(), rng = random.new(each(1..=3))
  for _ in 0..10 {
    (from, to) = (timetable.any_airport(edit rng), timetable.any_airport(edit rng))
    seen.extend(Sector.all[rng.below(Sector.all.size)], from.place(), to.place())
    seen.take_edits()
    for load in Census.of(seen.dispatcher).loads {
      label = load.middle else continue
      expect choice_at(label, seen, Camera {}) == Choice.sector(load.sector)
    }
  }
}

test "a tap on an airport chooses it, even if its gates are empty" {
  for seen in [World.new(), World.new(fleet: 0, flying_ticks: 0)] {
    for airport in Airport.all {
      expect choice_at(airport.place(), seen, Camera {}) == Choice.airport(airport)
    }
  }
}

test "in any window, a volcano only takes a tap from a disc if that's nearer to its own middle" {
  set_time_limit(2m)

  // Reykjavík's disc swells right over its volcano, and Rome's and Bordeaux's over part of theirs.
  seen = clear_world(
    [Airport.reykjavik, :rome, :bordeaux].flat_map(from => List.filled(80, (from, Airport.london)))
  )
  discs = Census.of(seen.dispatcher).aprons
  var kept = 0, taken = 0
  for window in [vec2(320, 480), vec2(390, 780), vec2(667, 280), vec2(844, 390), vec2(1280, 800)] {
    for zoom in [F32(0.8), 1, 2] {
      camera = Camera { window, zoom }
      for airport in Airport.all {
        expect target_at(camera.pixel_of(airport.place()), seen, camera) is :card(some(_))
      }

      for volcano in Volcano.all {
        crater = camera.pixel_of(volcano.place())
        expect target_at(crater, seen, camera) == :volcano(volcano)
        for k in 0..144 {
          pixel = crater + vec2(F32(k % 12), F32(k / 12)) * 2 - 11
          gap = discs
            .filter_map(disc => {
              radius = aprons.radius_for(aprons.crowd_of(disc)) * camera.unit() / camera.scale()
              apart = (camera.pixel_of(disc.airport.place()) - pixel).length()
              if apart < radius { apart } else { none }
            })
            .min()
          target = target_at(pixel, seen, camera)
          if gap is some(apart) and apart <= (crater - pixel).length() {
            expect target == :card(choice_at(camera.place_at(pixel), seen, camera))
            kept += 1
          } else {
            expect target == :volcano(volcano)
            if gap is not none { taken += 1 }
          }
        }
      }
    }
  }

  expect kept > 100 and taken > 10
}
