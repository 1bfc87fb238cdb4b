import ../tests/scenes { run, two_out_of_madrid }

fn delay_of(world: World, sector: Sector) -> Text {
  outlook = Outlook.of(world, sector)
  "{duration_of(outlook.delay)} {outlook.span}, holding {outlook.holding}"
}

test "a sector's card has its delay, which stays when it no longer holds the flight" {
  var world = two_out_of_madrid()
  expect delay_of(world, :spain) == "10 min since 00:00, holding 1"
  expect delay_of(world, :france) == "0 min since 00:00, holding 0"
  world.set_limit(:spain, 2)
  world.take_edits()
  expect delay_of(world, :spain) == "10 min since 00:00, holding 0"
  run(edit world, 179)
  expect delay_of(world, :spain) == "2 min in the last six hours, holding 0"
}
