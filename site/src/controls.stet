// Turns what the pointer and the keys do into lobs and restacking.
import ./camera { Camera }
import ./game
import ./rules/crossing { Crossing }
import ./rules/lob { Lob }
import ./rules/manifest { PotatoId, potato_count }
import ./rules/passes { Route }
import ./rules/vector { Vector, xy }
import ./second_click

// A press that never strays this many pixels from its start hasn't dragged anything.
const tap_pixels = 8.0

// A press reaches a potato's length across the cloth. Where the cloth is drawn so small that this
// is less than half of a fingertip, it reaches that many pixels instead.
const reach_on_cloth = 36.0
const least_reach_pixels = 26.0

const straight_up = xy(0.0, -340.0)

// How far one press of a key or a button turns a potato.
pub const turn_angle = 1.0 / 3.0

pub table Tool | label: Str {
  lob          | "Lob"
  restack      | "Restack"
}

// What a press is for is settled as it starts, and only one that's for aiming can lob.
type Purpose = aiming | carrying | nothing

// Only the first finger down counts, so a gesture remembers whose it is.
data Gesture {
  pointer_id: Int,
  start: Vector,
  purpose: Purpose,
  was_hand_empty: Bool,
  is_canceled: Bool = false,
}

pub var tool = first_tool()
var screen = xy(1280.0, 640.0)
var pointer: Vector? = none
var gesture: Gesture? = none

// The last thing that was done to the potato in the hand. This outlasts a press, since a click may
// let go of a potato that the keys have lifted and turned.
type Handling = lifted | dragged | turned
var handling = Handling.lifted

// What becomes of a potato when the press that's carrying it ends. If it has only been lifted, that
// was a tap. In a close-up one tap lifts it and another sets it down, so it can be turned between.
type Fate = set_down | put_away | keep_holding

table fate_on_release(last: Handling, is_close_up: Bool, was_hand_empty: Bool) -> Fate {
  :dragged or :turned | _     | _     => :set_down
  :lifted             | false | _     => :put_away
  :lifted             | true  | true  => :keep_holding
  :lifted             | true  | false => :set_down
}

// A potato that was picked out to be lobbed, in place of the usual one.
var chosen: PotatoId? = none

// Where the keys have aimed a lob, until the pointer next moves.
var key_aim: Vector? = none

// While restacking, a pin on the cloth stands in for the pointer until that next moves. The arrows
// move it, and the close-up sets it over the basket to keep a held potato there.
pub var pin: Vector? = none

// The llama that's in close-up. The finish is always seen whole.
var looked_at: Int? = none
pub live close_llama: Int? = if game.attempt.is_finished() { none } else { @looked_at }

pub live framing = if @close_llama is some(llama) {
  Camera.close_up(game.attempt, llama, @screen)
} else {
  Camera(game.attempt, @screen)
}

live pointed_at = if @pin is none {
  @pointer.map(point => @framing.cloth_point(point))
} else {
  @pin
}

// Unless another was chosen, the next to fly is the top one on a seated llama.
pub live next_to_fly: PotatoId? = if @chosen is some(potato) and can_fly(potato) {
  potato
} else {
  top_of_seated_pile()
}

pub live planned_lob: Lob? = plan_lob()

pub live is_holding = game.attempt.hand?.errand is some(:hold_at(_))

pub live is_gripping =
  @gesture?.purpose == :carrying or (@gesture is none and potato_to_carry() is not none)

fn first_tool() -> Tool {
  if game.attempt.is_tied() { :restack } else { :lob }
}

fn can_fly(potato: PotatoId) -> Bool { game.attempt.plan(potato, Vector {}) is not none }

fn top_of_seated_pile() -> PotatoId? {
  game.attempt.cargo.top_of_pile(try game.attempt.cargo.manifest.first_seated())
}

// The pointer marks the top of the arc. Bringing it back down to the piles calls the lob off.
fn aim() -> Vector? {
  if @key_aim is not none { return @key_aim }
  if @tool != :lob or @is_gripping or @gesture?.purpose == :nothing { return none }
  offset = (try @pointed_at) - (try game.attempt.plan(try @next_to_fly, Vector {})).from
  if offset.y < -20.0 { offset } else { none }
}

fn plan_lob() -> Lob? {
  if game.attempt.is_finished() or game.attempt.needs_packing() { return none }
  game.attempt.plan(try @next_to_fly, try aim())
}

fn nearest_potato(is_wanted: fn(PotatoId) -> Bool) -> PotatoId? {
  point = try @pointed_at
  var nearest: PotatoId? = none, reach = max(reach_on_cloth, least_reach_pixels / @framing.scale)
  for id in 0..potato_count {
    distance = @framing.shown_at(game.attempt.cargo.potatoes[id].position).distance_to(point)
    if distance < reach and is_wanted(id) {
      nearest = id
      reach = distance
    }
  }

  nearest
}

// A potato that the keys are holding can be taken over by the pointer.
fn potato_to_carry() -> PotatoId? {
  if game.attempt.hand is some(hand) {
    return if @is_holding { hand.potato } else { none }
  }

  nearest_potato(id => match game.attempt.cargo.manifest.places[id] {
    :spilled => true
    :on(_) => @tool == :restack
    :midair | :handled => false
  })
}

// A spill that the hand has just gone for is already listed as handled.
fn is_off_the_llamas(potato: PotatoId) -> Bool {
  game.attempt.cargo.manifest.places[potato] is :spilled | :handled
}

fn point_to(point: Vector) {
  @pointer = point
  @key_aim = none
  @pin = none
  if @gesture is some(gesture) and point.distance_to(gesture.start) >= tap_pixels {
    @handling = :dragged
  }
}

fn lift(potato: PotatoId, to: Vector) {
  if game.attempt.hand is none { @handling = :lifted }
  game.pick_up(potato, :hold_at(to))
}

pub fn turn(angle: F64) {
  game.turn_hand(angle)
  if angle != 0.0 { @handling = :turned }
}

pub fn press(event: PointerEvent) {
  if event.button != 0 or @gesture is not none or second_click.is_second_half(event) { return }
  start = xy(event.x, event.y)
  point_to(start)
  carried = potato_to_carry()
  purpose: Purpose = if carried is not none {
    :carrying
  } else if nearest_potato(is_off_the_llamas) is not none {
    :nothing
  } else {
    :aiming
  }

  @gesture = Gesture {
    pointer_id: event.id,
    start,
    purpose,
    was_hand_empty: game.attempt.hand is none,
  }

  if carried is some(potato) {
    lift(potato, @framing.cloth_point(start))
  } else if purpose == :aiming and nearest_potato(can_fly) is some(potato) {
    @chosen = potato
  }
}

pub fn move(event: PointerEvent) {
  if @gesture is some(gesture) and gesture.pointer_id != event.id { return }
  point = xy(event.x, event.y)
  point_to(point)
  game.guide_hand(:hold_at(@framing.cloth_point(point)))
}

pub fn release(event: PointerEvent) {
  ending = @gesture else return
  if ending.pointer_id != event.id { return }
  point = xy(event.x, event.y)
  point_to(point)
  if ending.purpose == :aiming { throw() }
  if ending.purpose == :carrying { end_carry(ending, point) }
  @gesture = none
}

fn end_carry(ending: Gesture, point: Vector) {
  match fate_on_release(@handling, @close_llama is not none, ending.was_hand_empty) {
    :set_down => game.guide_hand(:drop_at(@framing.cloth_point(point)))
    :put_away => put_away()
    :keep_holding => hold_over_basket()
  }
}

pub fn leave() {
  if @gesture is not none { return }
  @pointer = none

  // The pointer may be on its way to the close-up's buttons.
  if @is_holding and @pin is none { hold_over_basket() }
}

// A gesture that's cut short never lobs. Here its potato goes to the llama with the most room.
fn stop_and_put_away() {
  put_away()
  stop_pointing()
}

// This leaves the hand alone, so each caller first says what becomes of its potato.
fn stop_pointing() {
  @gesture = none
  @pointer = none
  @chosen = none
  @key_aim = none
  @pin = none
}

// A phone cancels a touch just before it switches apps, so a potato waits to see if that's why.
pub fn stop_and_put_away_soon() {
  if edit @gesture is some(gesture) and gesture.purpose == :carrying {
    gesture.is_canceled = true
  } else {
    stop_and_put_away()
  }
}

task put_away_canceled_carry {
  run while @gesture is some(gesture) and gesture.is_canceled

  await sleep(500ms)
  stop_and_put_away()
}

// Switching away lets go of a potato as closing the page would. It can't wait for the button, since
// one that's let go in another window may never be reported.
fn stop_and_drop_in_place() {
  claim never uses Crossing.roomiest

  if game.attempt.hand is some(hand) { game.guide_hand(hand.letting_go().errand) }
  stop_pointing()
}

task watch_for_blur {
  loop {
    await Window.wait_for(["blur"])
    stop_and_drop_in_place()
  }
}

// A phone may hide the page without taking its focus.
task watch_for_hiding {
  loop {
    await Window.wait_for(["visibilitychange"])
    if not Window.is_visible() { stop_and_drop_in_place() }
  }
}

fn put_away() {
  if game.attempt.hand is some(hand) {
    game.guide_hand(:pack_on(game.attempt.roomiest(hand.potato)))
  }
}

fn throw() {
  potato = @next_to_fly else return
  if game.throw(potato, aim() else return) { @chosen = none }
}

pub fn nudge(by: Vector) {
  match @tool {
    :lob => @key_aim = lob.within_reach((aim() else straight_up) + by)
    :restack =>
      game.guide_hand(:hold_at(move_pin(if @close_llama is none { by } else { by / 2.0 })))
  }
}

fn move_pin(by: Vector) -> Vector {
  point =
    @framing.pinned((@pointed_at else game.attempt.herd.llamas[@close_llama else 0].rim()) + by)
  @pin = point
  point
}

pub fn act_by_key() {
  if @tool == :lob {
    nudge(Vector {})
    throw()
    return
  }

  point = move_pin(Vector {})
  if game.attempt.hand is not none {
    game.guide_hand(:drop_at(point))
  } else if potato_to_carry() is some(potato) {
    lift(potato, point)
  }
}

fn bearer_of_next() -> Int? {
  :on(llama) = game.attempt.cargo.manifest.places[try @next_to_fly] else return none
  llama
}

pub fn choose_next_pile() {
  herd_size = game.attempt.herd.llamas.size
  current = bearer_of_next() else -1
  for ahead in 1..=herd_size {
    @chosen = game.attempt.cargo.top_of_pile((current + ahead) % herd_size)
    if @chosen is not none { return }
  }
}

// Goes round the potatoes that are uncovered on the same pile.
pub fn choose_next_potato() {
  current = @next_to_fly else return
  uncovered = game.attempt.cargo.pile(bearer_of_next() else return).filter(id => can_fly(id))
  @chosen = uncovered.first_where(id => id > current) else uncovered[0]
}

// Moves the potato that would fly next to a neighboring llama, by hand.
pub fn hand_along(places_back: Int) {
  potato = @next_to_fly else return
  llama = (bearer_of_next() else return) + places_back
  if not (0 <= llama < game.attempt.herd.llamas.size) { return }
  game.pick_up(potato, :pack_on(llama))
  if game.attempt.hand?.potato == potato { @chosen = none }
}

pub fn use_tool(next: Tool) {
  stop_and_put_away()
  @tool = next
  if next == :lob { @looked_at = none }
}

// The close-up is part of Restack. It opens on a llama that's short of a load, or else the sitter.
pub fn toggle_close_up() {
  claim never uses Crossing.pick_up
  claim never uses Crossing.throw
  claim never uses Crossing.step

  if @looked_at is not none {
    @looked_at = none
    return
  }

  @tool = :restack
  @key_aim = none
  manifest = game.attempt.cargo.manifest
  look_at(manifest.first_with_room() else manifest.first_seated() else 0)
}

// The pin comes along, and so does a potato that's being held.
pub fn look_at(llama: Int) {
  claim never uses Crossing.pick_up
  claim never uses Crossing.throw
  claim never uses Crossing.step

  if not (0 <= llama < game.attempt.herd.llamas.size) { return }
  @looked_at = llama
  if @is_holding or @pin is not none { hold_over_basket() }
}

pub fn look_along(places_back: Int) { look_at((@close_llama else return) + places_back) }

fn over_basket() -> Vector? {
  number = try @close_llama
  llama = game.attempt.herd.llamas[number]
  height = max(game.attempt.cargo.height_of_pile(number, llama), llama.stake_height)
  llama.basket().origin - xy(0.0, height + 30.0)
}

fn hold_over_basket() {
  point = over_basket() else return
  @pin = point
  game.guide_hand(:hold_at(point))
}

// Brings the nearest spill into the close-up, and holds it there.
pub fn fetch_spill() {
  point = over_basket() else return
  if game.attempt.hand is not none { return }
  lift(game.attempt.cargo.spill_nearest(point) else return, point)
  @pin = point
}

pub fn advance(seconds: F64) { ride_along(() => game.advance(seconds)) }

pub fn undo() { ride_along(() => game.undo()) }

// A close-up rides with its basket as the llama sits or walks, and the hand and the pin keep up.
fn ride_along(play: fn()) {
  llama = @close_llama else return play()
  start = game.attempt.herd.llamas[llama].basket().origin
  play()
  shift = game.attempt.herd.llamas[llama].basket().origin - start
  @pin = @pin.map(point => point + shift)
  if game.attempt.hand?.errand is some(:hold_at(point)) { game.guide_hand(:hold_at(point + shift)) }
}

// The crossing is left as it stands, before putting the tool down can put its potato away.
pub fn set_out(route: Route) {
  game.go_to(route)
  get_ready()
}

pub fn start_over() {
  game.start_over()
  get_ready()
}

fn get_ready() {
  @looked_at = none
  use_tool(first_tool())
  Window.focus("cloth")
}

// Choosing the trail that's being crossed goes back to it.
pub fn choose_trail(route: Route) {
  if route == game.route and not game.attempt.is_finished() {
    Window.focus("cloth")
  } else {
    set_out(route)
  }
}

pub fn resize(size: Vector) { @screen = size }
