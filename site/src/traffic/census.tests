import ../rules/fixtures { ash_over, one_sector }
import ./dispatcher { run }

test "the census counts each aircraft once, and those at a closed airport as held" {
  var dispatcher = Dispatcher.new(100, ash_over(Airport.london.place(), 80), 1)
  stuck = dispatcher.fleet().count(craft => craft == :parked(:london))
  expect Census.of(dispatcher).boarding() == 100
  run(edit dispatcher, 55)
  census = Census.of(dispatcher)
  expect census.aprons.filter(apron => apron.is_closed)
    == [Apron { airport: :london, is_closed: true, held: stuck }]
  expect census.direct + census.detouring == dispatcher.fleet().count(craft => craft is :flying(_))
  expect census.direct + census.detouring + census.held() + census.boarding() == 100
}

test "a sector's middle is inside it, even if it's a ring, and an empty one has none" {
  var ringed = one_sector(5)
  grid.each_cell_near(grid.size / 2, 500, cell => ringed.owners[cell] = :rhine)
  for k, middle in middles_of(ringed) {
    sector = Sector.all[k]
    expect middle.map(place => ringed.owner(grid.cell_at(place)))
      == if sector is :alps | :rhine { sector } else { none }
  }
}
