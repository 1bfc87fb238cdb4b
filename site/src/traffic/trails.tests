import ../rules/forecast { Forecast }
import ../rules/route { gate_of }
import ./dispatcher { run }

test "each aircraft in the air has a stroke, which carries on from its last one" {
  var dispatcher = Dispatcher.new(30, Forecast.clear(0), 1), trails = Trails.new()
  for _ in 0..60 {
    run(edit dispatcher, 1)
    before = copy trails.present
    trails.record(dispatcher)
    expect trails.present.size == dispatcher.fleet().count(craft => craft is :flying(_))
    for stroke in trails.present {
      last = before.first_where(earlier => earlier.id == stroke.id)
      expect stroke.from == (last?.to else gate_of(dispatcher.flights[stroke.id].from).place())
      expect (stroke.place(0.5) - dispatcher.airspace.fix_of(stroke.id).place()).length() < 8
    }
  }

  expect trails.past[0].tick == F32(60 - life + 1)
}
