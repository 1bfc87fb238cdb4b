// The chosen flight: a ring around it, the rest of its route, and the routes that it turned down.
import gpu
import graphics as g
import shading { Quad, Vec2, abs, white }
import ../rules/route { Fix }
import ../world { World }
import ./lens { Lens }
import ./shapes { Line }

// A piece of a route.
data Dash { line: Line, width: F32, opacity: F32 }

pub fn draw(edit pass: g.RenderPass, lens: Lens, world: World, id: Size) {
  pass.draw_quads(
    gpu.Buffer.of(dashes_of(world, id)),
    :max,
    dash => dash.line.quad(lens.unit * 3),
    (pixel, dash) => {
      outside = dash.line.distance_to(pixel.position_2d()) - dash.width * lens.unit
      (white * (lens.coverage(outside) * dash.opacity)).opaque()
    },
  )

  pass.draw_quads(
    gpu.Buffer.of([place_of(world, id)]),
    :alpha,
    at => Quad.square(at, lens.unit * 14),
    (pixel, at) => {
      white.with_alpha(
        lens.coverage(abs((pixel.position_2d() - at).length() - lens.unit * 11) - lens.unit * 0.8)
      )
    },
  )
}

fn place_of(world: World, id: Size) -> Vec2 {
  stroke = world.trails.present.first_where(each => each.id == id)
    else return world.airspace().fix_of(id).place()
  stroke.place(world.progress())
}

fn dashes_of(world: World, id: Size) -> List<Dash> {
  var dashes = List<Dash>()
  for option in world.dispatcher.flights[id].options {
    for line in lines_through(option.route.fixes) {
      dashes.push(Dash {
        line: Line { ..line, to: line.from.mix(line.to, 0.3) },
        width: 0.6,
        opacity: 0.36,
      })
    }
  }

  passage = world.dispatcher.fleet()[id].passage() else return dashes
  for line in lines_through(passage.route.fixes[max(world.now() - passage.start, 0)..]) {
    dashes.push(Dash { line, width: 1, opacity: 1 })
  }

  dashes
}

fn lines_through(fixes: [Fix]) -> List<Line> {
  List.filled_by(fixes.size - 1, k => Line { from: fixes[k].place(), to: fixes[k + 1].place() })
}
