// The train of llamas on its trail. It does whatever the manifest says.
import ./contacts { Rail }
import ./llama { Llama, Posture }
import ./manifest { Manifest }
import ./march { March, Snag, hairs_per_unit }
import ./terrain { Terrain, is_possible_low_point }
import ./trail { Trail }
import ./tumble { step_seconds }
import ./vector { ease }

pub const spacing = 224

// How far a llama's forehead is in front of its feet.
const forehead = 100

const level_pace = 105.0
const acceleration = 350.0

// On a climb that's steeper than this, the herd is down to a crawl.
const steep_climb = 0.38

pub data Herd { llamas: List<Llama>, march: March, terrain: Terrain, pace: F64 = 0.0 }

// Everyone is standing, and each tall llama has each branch still to duck. The short ones have
// none.
pub spec fn Herd.is_at_start_of(self, trail: Trail) -> Bool {
  is_every_meeting_listed = every branch, x in trail.branches {
    every llama, bearer in trail.bearers {
      if bearer.character.is_tall {
        any snag in @march.snags {
          snag.llama == llama
            and snag.branch == branch
            and snag.at == (x + llama * spacing - forehead) * hairs_per_unit
        }
      }
    }
  }

  @march.distance == 0
    and @march.length == trail.length * hairs_per_unit
    and @llamas.all(llama => llama.is_staying_up())
    and is_every_meeting_listed
    and @march.snags.all(
      snag => trail.bearers.get(snag.llama) is some(bearer) and bearer.character.is_tall
    )
}

pub fn Herd.new(trail: Trail) -> Herd {
  claim result.is_at_start_of(trail)

  llamas = trail.bearers.map(bearer => Llama(bearer.character, bearer.limit, trail.way))
  var herd = Herd {
    llamas,
    march: March(trail.length * hairs_per_unit, snags_on(trail)),
    terrain: trail.terrain,
  }

  herd.line_up()
  herd
}

fn snags_on(trail: Trail) -> List<Snag> {
  var snags = List<Snag>()
  for branch, x in trail.branches {
    for llama, bearer in trail.bearers {
      if not bearer.character.is_tall { continue }
      snags.push(Snag { llama, branch, at: (x + llama * spacing - forehead) * hairs_per_unit })
    }
  }

  snags
}

// All that has changed about a herd since the start of its trail. Each bridge has a low point.
pub data SavedHerd {
  distance: Size,
  unducked: List<Snag>,
  pace: F64,
  postures: List<Posture>,
  low_points: List<F64>,
}

pub fn Herd.save(self) -> SavedHerd {
  SavedHerd {
    distance: @march.distance,
    unducked: @march.snags,
    pace: @pace,
    postures: @llamas.map(llama => llama.posture()),
    low_points: @terrain.bridges.map(bridge => bridge.low_point),
  }
}

// Each tall llama still has to duck each branch that it hasn't reached.
pub spec fn Herd.is_on_the_way_along(self, trail: Trail) -> Bool {
  @march.length == trail.length * hairs_per_unit and every branch, x in trail.branches {
    every llama, bearer in trail.bearers {
      at = (x + llama * spacing - forehead) * hairs_per_unit
      if bearer.character.is_tall and at > @march.distance {
        any snag in @march.snags {
          snag.llama == llama and snag.branch == branch and snag.at == at
        }
      }
    }
  }
}

// Returns none if no herd on this trail could have been saved like that.
pub fn Herd.resume(trail: Trail, saved: SavedHerd) -> Herd? {
  claim if result is some(resumed) {
    resumed.is_on_the_way_along(trail)
      and resumed.march.distance == saved.distance
      and resumed.march.snags == saved.unducked
  }

  var herd = Herd(trail)
  is_possible = 0.0 <= saved.pace < level_pace + 1.0
    and saved.postures.size == herd.llamas.size
    and saved.postures.all(posture => posture.is_possible())
    and saved.low_points.size == herd.terrain.bridges.size
    and saved.low_points.all(is_possible_low_point)
  if not is_possible { return none }

  herd.march = try March.resume(herd.march.length, herd.march.snags, saved.distance, saved.unducked)
  herd.pace = saved.pace
  for number, edit llama in herd.llamas { llama.take_up(saved.postures[number]) }

  for number, edit bridge in herd.terrain.bridges { bridge.low_point = saved.low_points[number] }

  herd.line_up()
  herd
}

pub fn Herd.leader_x(self) -> F64 { F64(@march.distance) / F64(hairs_per_unit) }

fn Herd.line_up(edit self) {
  claim identical(@march, old @march) and @llamas.size == old @llamas.size
  claim every number, llama in old @llamas {
    identical(@llamas[number], Llama { ..llama, feet: @llamas[number].feet })
  }

  leader_x = @leader_x()
  for number, edit llama in @llamas { llama.stand_at(leader_x - F64(number * spacing), @terrain) }
}

// A branch is passed only by a llama that has reached it and is down, and only a llama that's over
// its limit starts to go down.
pub spec fn ducks_only_by_sitting(before: Herd, after: Herd, manifest: Manifest) -> Bool {
  is_each_duck_earned = every snag in before.march.snags {
    after.march.snags.has(snag)
      or (snag.at <= after.march.distance
        and after.llamas.get(snag.llama) is some(llama)
        and llama.is_down())
  }

  is_each_duck_earned
    and after.llamas.size == before.llamas.size
    and every number, llama in before.llamas {
      if llama.is_staying_up() and is_within_limit(manifest, number) {
        after.llamas[number].is_staying_up()
      }
    }
}

spec fn is_within_limit(manifest: Manifest, llama: Int) -> Bool {
  manifest.limits.get(llama) is some(limit)
    and manifest.places.count(place => place == :on(llama)) <= limit
}

// Sitting always works: no llama is on the ground with its head still against a branch.
pub spec fn Herd.has_ducked_wherever_down(self) -> Bool {
  every snag in @march.snags {
    if @llamas.get(snag.llama) is some(llama) and llama.is_down() { snag.at > @march.distance }
  }
}

// Returns true if a llama has just hit the ground.
pub fn Herd.step(edit self, manifest: Manifest, is_tied: Bool = false) -> Bool {
  spec is_way_clear = not is_tied and not old @march.has_arrived() and old @march.holdup() is none
  claim @march.distance >= old @march.distance and @march.length == old @march.length
  claim (@march.distance > old @march.distance) == (manifest.may_walk() and is_way_clear)
  claim ducks_only_by_sitting(old self, self, manifest)
  claim @has_ducked_wherever_down()

  if manifest.may_walk() and not is_tied and not @march.has_arrived() and @march.holdup() is none {
    @walk()
  } else {
    @change_pace(0.0)
  }

  spec bodies = @llamas
  var has_bumped = false, sitters = List<F64>()
  for number, edit llama in @llamas {
    invariant every later in number..@llamas.size { identical(@llamas[later], bodies[later]) }
    invariant every snag in old @march.snags {
      @march.snags.has(snag)
        or (snag.at <= @march.distance
          and 0 <= snag.llama < number
          and @llamas[snag.llama].is_down())
    }

    invariant every done in 0..number {
      if bodies[done].is_staying_up() and is_within_limit(manifest, done) {
        @llamas[done].is_staying_up()
      }
    }

    invariant every snag in @march.snags {
      if 0 <= snag.llama < number and @llamas[snag.llama].is_down() { snag.at > @march.distance }
    }

    if llama.step(manifest.is_seated(number)) { has_bumped = true }
    if llama.crouch > 0.9 {
      @march.duck(number)
      sitters.push(llama.feet.origin.x)
    }
  }

  @terrain.weigh_down(sitters, step_seconds)
  @line_up()
  has_bumped
}

fn Herd.walk(edit self) {
  most_change = acceleration * step_seconds
  @change_pace(@pace + (@wanted_pace() - @pace).clamp(-most_change, most_change))
  hairs = (@pace * step_seconds * F64(hairs_per_unit)).round()
  @march.stride(hairs.to_int_clamped(1, 2 * hairs_per_unit))
}

fn Herd.change_pace(edit self, pace: F64) {
  claim identical(@march, old @march) and @llamas.size == old @llamas.size
  claim every number, llama in old @llamas {
    identical(@llamas[number], Llama { ..llama, lurch: @llamas[number].lurch })
  }

  for edit llama in @llamas { llama.lurch.speed += @pace - pace }

  @pace = pace
}

// The train goes as fast as whoever has the steepest climb, or is last to get up.
fn Herd.wanted_pace(self) -> F64 {
  lowest = @llamas.map(llama => llama.crouch).max() else 0.0
  steepest = @llamas.map(llama => @terrain.climb(llama.feet.origin.x)).max() else 0.0
  level_pace * (1.0 - ease(lowest)) * (1.0 - 0.8 * ease((steepest - 0.16) / (steep_climb - 0.12)))
}

pub fn Herd.is_toiling_up_a_bridge(self) -> Bool {
  @llamas.any(
    llama => @terrain.is_bridge(llama.feet.origin.x)
      and @terrain.climb(llama.feet.origin.x) > steep_climb
  )
}

pub fn Herd.rails(self) -> List<Rail> {
  var rails = List<Rail>()
  for number, llama in @llamas { rails.append(llama.rails(number)) }

  rails
}

// The rails, moving as they must have to get here from where they were a step ago.
pub fn Herd.rails_since(self, earlier: [Rail]) -> List<Rail> {
  var rails = @rails()
  for i, edit rail in rails {
    rail.from_velocity = (rail.from - earlier[i].from) / step_seconds
    rail.to_velocity = (rail.to - earlier[i].to) / step_seconds
  }

  rails
}
