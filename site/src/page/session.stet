// The page's state: the world, the camera on it, and what the viewer is doing to them.
import browser
import graphics
import shading { Vec2, vec2 }
import extra/gestures { Motion }
import ../picture/camera { Camera }
import ../picture/choice { Choice, Target, sector_at, target_at }
import ../picture/scene { Scene }
import ../rules/aircraft { Aircraft }
import ../rules/chart { Limit, Sector }
import ../traffic/census { Census }
import ../traffic/flight { Leg }
import ../weather/volcano { Volcano }
import ../world { World }
import ./cursor
import ./open_card { OpenCard }
import ./tool { Tool }

const step_ms = 1000.0 / 60.0
const longest_gap_ms = 100.0
const fast_forward = 3

var world = World.new()
pub var camera = Camera {}
pub var tool = Tool.smear
pub var is_paused = false
pub var is_fast = false
var refused: (Leg, Aircraft)? = none  // How the chosen flight stood when it couldn't go first.
var is_pushing_border = false

// The views read these and not the world, which changes at every frame.
pub var census = Census.of(@world.dispatcher)
pub var erupting = erupting_in(@world)
pub var card: OpenCard? = none
pub live is_refused = @refused is not none

// Steps the world 60 times a second, and draws it on each frame.
pub fn play(canvas: HTMLCanvasElement) {
  fit_camera(canvas)
  var scene = Scene.new(canvas, @camera, @world)
  var last_frame = await Window.next_frame(), unspent = step_ms / 4, reported = @world.revision
  loop {
    now = await Window.next_frame()

    // Steps are all the same length. A hidden tab gets no frames, so the gap is limited.
    gap = min(now - last_frame, longest_gap_ms)
    last_frame = now
    unspent += gap
    while unspent >= step_ms {
      step()
      unspent -= step_ms
    }

    if replace(edit reported, @world.revision) != @world.revision { report() }
    fit_camera(canvas)
    scene.follow(@world, F32(gap / 1000))
    scene.draw(canvas, @camera, @world, chosen())
  }
}

fn step() {
  if @is_paused { return @world.take_edits() }
  for _ in 0..(if @is_fast { fast_forward } else { 1 }) { @world.step() }
}

fn report() { report_on(chosen()) }

// Brings what the views read up to date, with the card for a choice or else with none.
fn report_on(picked: Choice?) {
  @census = Census.of(@world.dispatcher)
  @erupting = erupting_in(@world)
  @card = if picked is some(subject) { OpenCard.of(@world, subject) } else { none }
  if @refused != chosen_standing() { @refused = none }
}

fn chosen() -> Choice? { @card?.choice() }

// A refusal is only shown for as long as this stays the same.
fn chosen_standing() -> (Leg, Aircraft)? {
  some(:flight(id)) = chosen() else return none
  (@world.dispatcher.flights[id].leg, @world.dispatcher.fleet()[id])
}

fn erupting_in(seen: World) -> List<Volcano> {
  seen.plume.eruptions.map(eruption => eruption.volcano)
}

fn fit_camera(canvas: HTMLCanvasElement) {
  graphics.resize_to_display(canvas)
  size = vec2(F32(max(canvas.client_width, 1)), F32(max(canvas.client_height, 1)))
  if size == @camera.window { return }
  @camera.window = size
  cursor.keep_in_window()
}

// ## What the viewer does

pub fn pick_up(picked: Tool) {
  cursor.lift()
  @tool = picked
}

pub fn toggle_pause() { @is_paused = not @is_paused }

pub fn toggle_speed() { @is_fast = not @is_fast }

// Drags a tool as a pointer, the wheel or a key has moved.
pub fn follow(used: Tool, motion: Motion) {
  (pixel, shift) = (vec2(F32(motion.x), F32(motion.y)), vec2(F32(motion.dx), F32(motion.dy)))
  drag(used, @camera.place_at(pixel - shift), pixel, zoom: F32(motion.scale))
}

// Drags a tool from a place on the map to a pixel of the window.
pub fn drag(used: Tool, from: Vec2, pixel: Vec2, zoom: F32 = 1) {
  to = @camera.place_at(pixel)
  match used {
    :smear => @world.smear(from, to)
    :wipe => @world.wipe(from, to)
    :border => push_border(from, to)
    :move => @camera.carry(from, pixel, zoom)
  }
}

// The sector in which a drag begins is the one that grows.
fn push_border(from: Vec2, to: Vec2) {
  if not replace(edit @is_pushing_border, true) {
    choose(sector_at(from, @world).map(sector => Choice.sector(sector)))
  }

  if chosen() is some(:sector(sector)) { @world.extend(sector, from, to) }
}

pub fn end_drag() {
  @is_pushing_border = false
  @world.end_stroke()
}

// Returns the cursor's new pixel, and pans the map if that's at the window's edge.
pub fn move_cursor(pixel: Vec2, shift: Vec2) -> Vec2 { @camera.move_cursor(pixel, shift) }

pub fn target_under(pixel: Vec2) -> Target { target_at(pixel, @world, @camera) }

pub fn tap(target: Target) {
  match target {
    :card(picked) => choose(picked)
    :volcano(volcano) => {
      @world.toggle(volcano)
      report()
    }
  }
}

fn choose(picked: Choice?) {
  @refused = none
  report_on(picked)
}

// Opens a card from a control that the card takes the place of, so it takes the focus too.
pub fn open_card(picked: Choice) {
  choose(picked)
  Window.focus("close-card")
}

pub fn close_card() {
  choose(none)
  cursor.focus()
}

// While the cursor shows, the map keeps the focus, as it does after a tap.
pub fn toggle_delays() {
  if chosen() is some(:delays) { return close_card() }
  cursor.lift()
  open_card(:delays)
  cursor.focus()
}

pub fn go_first() {
  some(:flight(id)) = chosen() else return
  is_sent = @world.go_first(id)
  @refused = if is_sent { none } else { chosen_standing() }
  report()
}

pub fn set_limit(sector: Sector, limit: Limit) {
  @world.set_limit(sector, limit)
  report()
}

pub fn restore_chart() {
  @world.restore_chart()
  report()
}
