import shading { vec2 }

test "a direct route is as short as it could be, between any two airports in range" {
  for from in Airport.all {
    for to in Airport.all.filter(to => to != from and from.distance_to(to) < 3400) {
      flown = Pilot.at_gate(from).fly([], to) else panic("no route from {from.city} to {to.city}")
      expect flown.fixes[0] == gate_of(from)
      expect (F32(flown.fixes.size - 1) - from.distance_to(to) / stride - 0.5).abs() < 0.6
    }
  }
}

test "a route that's too long is refused" {
  expect Pilot.at_gate(:reykjavik).fly([], :antalya) is none
}

test "an arch bulges by its share of the span, to the right of the way" {
  (from, to) = (Airport.paris.place(), Airport.kyiv.place())
  flown = Pilot.at_gate(:paris).fly(arch(from, to, 0.2), :kyiv) else panic("it's in range")
  crown = from.mix(to, 0.5) + vec2(from.y - to.y, to.x - from.x) * 0.2
  expect crown.y > from.y and flown.fixes.any(fix => (fix.place() - crown).length() < 25)
}

test "a flight can reach an airport from nearby, whichever way it's heading" (
  east: i8,
  south: i8,
  angle: u8,
) {
  here = Airport.munich.place() + vec2(F32(east), F32(south))
  (first, second) = (Fix.at(here), Fix.at(here + direction(F32(angle)) * stride))
  flown = Pilot.in_flight(first, second).fly([], :munich) else panic("it never landed")
  expect flown.fixes[..2] == [first, second] and flown.fixes.size < 18
}

test "a lap ends where it began" {
  pilot = Pilot.in_flight(Fix.at(vec2(1000, 1000)), Fix.at(vec2(1028, 1000)))
  expect (pilot.after_circling(2).at - pilot.at).length() < 1
}
