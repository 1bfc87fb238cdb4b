// Where the aircraft have lately been, for drawing them and their contrails.
import shading { Vec2 }
import ./dispatcher { Dispatcher }
import ./flight { Manner }

// A contrail lasts this many ticks.
pub const life = 48

// One aircraft's path during one tick. It's a curve from halfway between the last fix and this one,
// to halfway between this one and the next, so that the curves join without corners.
pub data Stroke { from: Vec2, fix: Vec2, to: Vec2, tick: F32, id: u16, manner: Manner }

// `along` runs from 0 to 1.
pub fn Stroke.place(self, along: F32) -> Vec2 {
  @from.mix(@fix, along).mix(@fix.mix(@to, along), along)
}

pub fn Stroke.heading(self, along: F32) -> Vec2 {
  (@fix - @from).mix(@to - @fix, 0.02 + along * 0.96).normalize_or_zero()
}

// `present` has a stroke for each aircraft that's in the air, and `past` is oldest first.
pub type Trails { pub readonly past: List<Stroke> = [], pub readonly present: List<Stroke> = [] }

pub fn Trails.new() -> Trails { Trails {} }

// Call this once at each tick.
pub fn Trails.record(edit self, dispatcher: Dispatcher) {
  now = dispatcher.now()
  var ends = List<Vec2?>.filled(dispatcher.flights.size, none)
  for stroke in @present { ends[stroke.id] = stroke.to }
  @past.append(replace(edit @present, []))
  @past.retain(stroke => stroke.tick > F32(now - life))

  for id, craft in dispatcher.fleet() {
    :flying(passage) = craft else continue
    fix = passage.fix_at(now).place()
    next = passage.fix_at(min(now + 1, passage.arrival() - 1)).place()
    @present.push(Stroke {
      from: ends[id] else fix,
      fix,
      to: fix.mix(next, 0.5),
      tick: F32(now),
      id: u16(id),
      manner: dispatcher.flights[id].manner,
    })
  }
}
