// Who is carrying which potato, and what follows from that: who sits, and whether the herd walks.

pub const herd_limit = 40
pub const potato_count = 41

pub type PotatoId = Int where 0 <= it < potato_count

// What each llama will carry, from the leader back.
pub type Limits = List<Int> where it.sum() == herd_limit

// A potato that has been picked up is `handled` until it next lands, even after it's let go.
pub type Place = on(llama: Int) | midair | spilled | handled

pub type Happening = flicked | fell | picked_up | landed_on(llama: Int) | hit_ground

pub type Manifest { pub readonly limits: Limits, pub readonly places: List<Place> }
  // Every potato is somewhere, and none is on a llama that doesn't exist.
  claim @places.size == potato_count
  claim every place in @places {
    if place is :on(llama) { 0 <= llama < @limits.size }
  }

// Every potato starts on the ground.
pub fn Manifest.new(take limits: Limits) -> Manifest {
  Manifest { limits, places: List.filled(potato_count, Place.spilled) }
}

// Returns none unless every potato is listed, and none on a llama that doesn't exist.
pub fn Manifest.resume(take limits: Limits, take places: List<Place>) -> Manifest? {
  if places.size != potato_count { return none }
  if places.any(place => place is :on(llama) and not (0 <= llama < limits.size)) { return none }
  Manifest { limits, places }
}

pub fn Manifest.count(self, wanted: Place) -> Int { @places.count(place => place == wanted) }

pub fn Manifest.load(self, llama: Int) -> Int { @count(:on(llama)) }

pub fn Manifest.room(self, llama: Int) -> Int { @limits[llama] - @load(llama) }

pub fn Manifest.is_seated(self, llama: Int) -> Bool {
  require 0 <= llama < @limits.size
  claim result == (@places.count(place => place == :on(llama)) > @limits[llama])

  @room(llama) < 0
}

pub fn Manifest.first_seated(self) -> Int? {
  claim (result is none) == every llama in 0..@limits.size { not @is_seated(llama) }

  for llama in 0..@limits.size {
    if @is_seated(llama) { return llama }
  }

  none
}

pub fn Manifest.first_with_room(self) -> Int? {
  for llama in 0..@limits.size {
    if @room(llama) > 0 { return llama }
  }

  none
}

pub fn Manifest.is_all_loaded(self) -> Bool { @places.all(place => place is :on(_)) }

pub fn Manifest.may_walk(self) -> Bool {
  spec is_nobody_over = every llama in 0..@limits.size { @load(llama) <= @limits[llama] }
  claim result == (is_nobody_over and not @places.has(:spilled) and not @places.has(:handled))

  @first_seated() is none and @places.all(place => place is :on(_) | :midair)
}

pub fn Manifest.record(edit self, potato: PotatoId, happening: Happening) {
  require if happening is :landed_on(llama) { 0 <= llama < @limits.size }
  claim @limits == old @limits
  claim every other in 0..potato_count { other == potato or @places[other] == old @places[other] }

  // The only way for a spilled potato to stop holding up the herd is to land on a llama.
  claim if old @places[potato] is :spilled | :handled and happening is not :landed_on(_) {
    @places[potato] is :spilled | :handled
  }

  @places[potato] = match happening {
    :landed_on(llama) => :on(llama)
    :hit_ground => :spilled
    :picked_up => :handled
    :flicked | :fell => if @places[potato] is :on(_) { :midair } else { @places[potato] }
  }
}

// `may_walk` never asks whether a potato is in the air. That follows from there being one too many.
pub proof fn walks_only_under_a_potato(manifest: Manifest) {
  claim if manifest.may_walk() { manifest.places.has(:midair) }

  if manifest.may_walk() { carry_no_more_than_limits(manifest, manifest.limits.size) }
}

spec fn is_on_first(place: Place, llamas: Int) -> Bool {
  place is :on(llama) and 0 <= llama < llamas
}

proof fn carry_no_more_than_limits(manifest: Manifest, llamas: Int) {
  require 0 <= llamas <= manifest.limits.size
  require every llama in 0..llamas { manifest.load(llama) <= manifest.limits[llama] }
  claim manifest.places.count(place => is_on_first(place, llamas))
    <= manifest.limits[..llamas].sum()

  if llamas > 0 { carry_no_more_than_limits(manifest, llamas - 1) }
}
