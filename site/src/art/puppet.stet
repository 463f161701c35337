// Puts a llama's patches together in whatever pose it's in.
import browser
import math { pi, tau }
import ../rules/herd { Herd }
import ../rules/llama { Llama, half_stance }
import ../rules/vector { Vector, xy }
import ./llama_motifs { bone_length }
import ./needle { Pen }
import ./patch { Patch }

// How far a llama goes while each foot takes one step.
const stride = 84.0

pub type Puppet {
  body: Patch,
  neck: Patch,
  thigh: Patch,
  shin: Patch,
  profile: Patch,
  stare: Patch,
  net: Patch,
  frame: Patch,
  name: Patch,
}

pub fn Puppet.new(llama: Llama, zoom: F64) -> Puppet {
  character = llama.character
  Puppet {
    body: Patch(llama_motifs.body(character), zoom),
    neck: Patch(llama_motifs.neck(character), zoom),
    thigh: Patch(llama_motifs.bone(character, false), zoom),
    shin: Patch(llama_motifs.bone(character, true), zoom),
    profile: Patch(llama_motifs.face_in_profile(character), zoom),
    stare: Patch(llama_motifs.face_toward_you(character), zoom),
    net: Patch(llama_motifs.net(llama.stake_height), zoom),
    frame: Patch(llama_motifs.frame(character, llama.stake_height), zoom),
    name: Patch(llama_motifs.name(character), zoom),
  }
}

// Draws everything that goes behind the potatoes.
pub fn Puppet.draw(self, pen: Pen, llama: Llama, is_seated: Bool, herd: Herd) {
  x = llama.feet.origin.x
  @name.draw(pen, xy(x, herd.terrain.ground_y(x) + 27.0), angle: llama.feet.angle)

  // A llama paces, which means that both legs on one side swing together.
  phase = x / stride + 0.37 * F64(Int(llama.character))
  for (side, shift) in [(0.5, -8.0), (0.0, 8.0)] {
    for hip_x in [-half_stance - 8.0, half_stance + 10.0] {
      @draw_leg(pen, llama, hip_x + shift, phase + side, herd)
    }
  }

  (body, basket) = (llama.body(), llama.basket())
  @net.draw(pen, basket.origin, angle: basket.angle)
  @neck.draw(pen, llama.shoulder(), angle: llama.lean())
  @body.draw(pen, body.origin, angle: body.angle)

  // The stare is centered on the solid part of the head, so that a potato can be seen to rest on
  // it.
  if is_seated {
    @stare.draw(pen, llama.head() + xy(8.0, 2.0))
  } else {
    @profile.draw(pen, llama.head())
  }
}

pub fn Puppet.draw_frame(self, pen: Pen, llama: Llama) {
  basket = llama.basket()
  @frame.draw(pen, basket.origin, angle: basket.angle)
}

fn Puppet.draw_leg(self, pen: Pen, llama: Llama, hip_x: F64, phase: F64, herd: Herd) {
  hip = llama.body().point(hip_x, 17.0)
  swing = footfall(phase.floor_mod(1.0)) * (1.0 - llama.crouch)
  foot_x = llama.feet.origin.x + hip_x + swing.x
  foot = xy(foot_x, herd.terrain.ground_y(foot_x) + swing.y * min(herd.pace / 30.0, 1.0))
  half_reach = hip.distance_to(foot) / 2.0
  bend = max(bone_length.powi(2) - half_reach.powi(2), 0.0).sqrt()
  knee = hip.toward(foot, 0.5) - (foot - hip).direction().perpendicular() * bend.copysign(hip_x)
  @shin.draw(pen, knee, angle: hanging_angle(foot - knee))
  @thigh.draw(pen, hip, angle: hanging_angle(knee - hip))
}

// For half of its step a foot stays put on the ground, and then it's lifted and brought forward.
fn footfall(phase: F64) -> Vector {
  if phase < 0.5 { return xy(stride * (0.25 - phase), 0.0) }
  xy(stride * 0.25 * (tau * phase).cos(), 10.0 * (tau * phase).sin())
}

fn hanging_angle(bone: Vector) -> F64 { bone.y.atan2(bone.x) - pi / 2.0 }
