// The airports that the fleet flies between.
import shading { Vec2 }
import ./grid

// `traffic` is how much of the timetable goes there, compared with the others.
pub table Airport | city: Str    | longitude: F32 | latitude: F32 | traffic: Int {
  london          | "London"     | -0.4           | 51.5          | 9
  paris           | "Paris"      | 2.5            | 48.9          | 8
  frankfurt       | "Frankfurt"  | 8.6            | 50.0          | 7
  amsterdam       | "Amsterdam"  | 4.9            | 52.3          | 6
  madrid          | "Madrid"     | -3.6           | 40.5          | 8
  rome            | "Rome"       | 12.5           | 41.9          | 7
  istanbul        | "Istanbul"   | 28.8           | 41.2          | 8
  moscow          | "Moscow"     | 37.6           | 55.7          | 7
  barcelona       | "Barcelona"  | 2.0            | 41.5          | 5
  munich          | "Munich"     | 11.7           | 48.3          | 4
  milan           | "Milan"      | 9.0            | 45.5          | 4
  vienna          | "Vienna"     | 16.5           | 48.1          | 4
  berlin          | "Berlin"     | 13.4           | 52.4          | 4
  copenhagen      | "Copenhagen" | 12.4           | 55.7          | 4
  oslo            | "Oslo"       | 11.0           | 60.2          | 5
  stockholm       | "Stockholm"  | 17.9           | 59.5          | 5
  helsinki        | "Helsinki"   | 25.0           | 60.4          | 4
  dublin          | "Dublin"     | -6.4           | 53.4          | 5
  edinburgh       | "Edinburgh"  | -3.4           | 55.9          | 3
  reykjavik       | "Reykjavík"  | -21.9          | 64.1          | 4
  lisbon          | "Lisbon"     | -9.0           | 38.8          | 5
  athens          | "Athens"     | 23.8           | 38.0          | 6
  warsaw          | "Warsaw"     | 21.0           | 52.2          | 4
  kyiv            | "Kyiv"       | 30.6           | 50.4          | 3
  bucharest       | "Bucharest"  | 26.1           | 44.5          | 3
  belgrade        | "Belgrade"   | 20.4           | 44.8          | 2
  riga            | "Riga"       | 24.1           | 56.9          | 2
  bergen          | "Bergen"     | 5.5            | 60.3          | 2
  bodo            | "Bodø"       | 14.7           | 67.2          | 2
  oulu            | "Oulu"       | 25.6           | 64.9          | 1
  faroes          | "Faroes"     | -7.0           | 62.1          | 1
  porto           | "Porto"      | -8.5           | 41.2          | 2
  malaga          | "Málaga"     | -4.5           | 36.8          | 3
  bordeaux        | "Bordeaux"   | -0.6           | 44.8          | 2
  marseille       | "Marseille"  | 5.3            | 43.5          | 2
  palermo         | "Palermo"    | 13.3           | 38.0          | 2
  algiers         | "Algiers"    | 3.2            | 36.6          | 2
  tunis           | "Tunis"      | 10.1           | 36.8          | 2
  antalya         | "Antalya"    | 30.8           | 37.0          | 3
  trabzon         | "Trabzon"    | 39.7           | 40.9          | 2
  kazan           | "Kazan"      | 49.1           | 55.7          | 2
}

const places: List<Vec2> = Airport.all.map(port => grid.project(port.longitude, port.latitude))

pub fn Airport.place(self) -> Vec2 { places[Int(self)] }

pub fn Airport.distance_to(self, other: Airport) -> F32 { (other.place() - @place()).length() }

test "every airport is under the sky, and clear of the others" {
  for airport in Airport.all {
    expect grid.is_inside(airport.place())
    expect Airport.all.all(other => other == airport or airport.distance_to(other) > 250)
  }
}
