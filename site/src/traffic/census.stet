// A count of where the aircraft are at one tick, for the picture and the page.
import ../rules/airports { Airport }
import ../rules/route { Tick, gate_of }
import ./dispatcher { Dispatcher }

// The aircraft at one airport's gates. Those that are `held` should have left by now.
pub data Apron { airport: Airport, is_closed: Bool, held: Size = 0, boarding: Size = 0 }

pub data Census {
  now: Tick,
  aprons: List<Apron>,
  direct: Size = 0,
  detouring: Size = 0,
  diverted: Size = 0,
}

pub fn Census.of(dispatcher: Dispatcher) -> Census {
  now = dispatcher.now()
  aprons = Airport.all.map(airport => Apron {
    airport,
    is_closed: dispatcher.airspace.forecast.has_ash(gate_of(airport).cell, now),
  })

  var census = Census { now, aprons }
  for id, craft in dispatcher.fleet() {
    flight = dispatcher.flights[id]
    match craft {
      :parked(airport) | :booked(airport, _) => {
        edit apron = census.aprons[Int(airport)]
        if flight.is_late(now) { apron.held += 1 } else { apron.boarding += 1 }
      }
      :flying(_) => match flight.manner {
        :direct => census.direct += 1
        :detour => census.detouring += 1
        :diverted => census.diverted += 1
      }
    }
  }

  census
}

pub fn Census.held(self) -> Int { @aprons.sum(apron => apron.held) }

pub fn Census.boarding(self) -> Int { @aprons.sum(apron => apron.boarding) }
