// Turns a list of waypoints into a route, by flying an imaginary aircraft along them. It can only
// turn so fast, which rounds the corners.
import math { tau }
import shading { Vec2, clamp, direction, sin }
import ../rules/airports { Airport }
import ../rules/route { Fix, Route, gate_of, most_fixes, stride }

// It steers for a target that keeps this many kilometers ahead, moving along the course in steps.
const lookahead: F32 = 130
const target_step: F32 = 8

// The most that it turns in a tick, in radians. A full circle takes twelve ticks.
const sharpest_turn: F32 = tau / 12

// `fixes` is where it has been so far, and `heading` is none until it has left its gate.
pub type Pilot { fixes: List<Fix>, pub readonly at: Vec2, heading: Vec2? = none }

pub fn Pilot.at_gate(airport: Airport) -> Pilot {
  Pilot { fixes: [gate_of(airport)], at: airport.place() }
}

// An aircraft in flight is already on its way to its next fix, so any new route begins with that.
pub fn Pilot.in_flight(here: Fix, next: Fix) -> Pilot {
  Pilot {
    fixes: [here, next],
    at: next.place(),
    heading: (next.place() - here.place()).normalize(),
  }
}

// The pilot as it would be after flying in circles, which is the only way to wait in the air.
pub fn Pilot.after_circling(self, laps: Int) -> Pilot {
  var pilot = copy self
  for _ in 0..laps * 12 {
    pilot.fly_along((pilot.heading else direction(0)).rotate(direction(sharpest_turn)))
  }

  pilot
}

// The route that it would fly from here, or none if that's too long for one flight.
pub fn Pilot.fly(self, waypoints: [Vec2], to: Airport) -> Frozen<Route>? {
  course = waypoints + [to.place()]
  var pilot = copy self, target = @at, leg = 0
  while (to.place() - pilot.at).length() > stride {
    if pilot.fixes.size >= most_fixes { return none }
    while leg < course.size and (target - pilot.at).length() < lookahead {
      ahead = course[leg] - target
      if ahead.length() <= target_step { leg += 1 }
      target += ahead.normalize_or_zero() * min(ahead.length(), target_step)
    }

    pilot.steer_for(target)
  }

  pilot.fixes.push(gate_of(to))
  Frozen.of(try Route.through(pilot.fixes, to))
}

fn Pilot.steer_for(edit self, target: Vec2) {
  wanted = (target - @at).normalize_or_zero()
  heading = @heading else wanted

  // Close to its target it turns harder, or it could circle an airport and never reach it.
  limit = sharpest_turn * max(1, 110 / max((target - @at).length(), 1))
  turn = clamp(heading.cross(wanted).atan2(heading.dot(wanted)), -limit, limit)
  @fly_along(heading.rotate(direction(turn)).normalize_or_zero())
}

fn Pilot.fly_along(edit self, heading: Vec2) {
  fix = Fix.at(@at + heading * stride)
  @fixes.push(fix)
  (@at, @heading) = (fix.place(), heading)
}

// The waypoints of an arch between two places, which bulges to the right by a share of its span.
pub fn arch(from: Vec2, to: Vec2, bulge: F32) -> List<Vec2> {
  List.filled_by(11, k => {
    along = F32(k + 1) / 12
    from.mix(to, along) + (to - from).perpendicular() * (bulge * sin(along * tau / 2))
  })
}
