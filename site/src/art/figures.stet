// The llamas and the potatoes, as patches for one trail at one size.
import browser
import ../camera { Camera }
import ../rules/crossing { Crossing }
import ./llama_motifs
import ./needle { Pen }
import ./patch { Patch }
import ./potato_motif
import ./puppet { Puppet }

pub type Figures {
  pub readonly zoom: F64,
  puppets: List<Puppet>,
  potatoes: List<Patch>,

  // These are made as they're needed, for each load and limit.
  tallies: Map<(Int, Int), Patch>,
}

pub fn Figures.new(crossing: Crossing, zoom: F64) -> Figures {
  var potatoes = List<Patch>()
  for id, potato in crossing.cargo.potatoes {
    potatoes.push(Patch(potato_motif.of(id, potato.shape), zoom))
  }

  Figures {
    zoom,
    puppets: crossing.herd.llamas.map(llama => Puppet(llama, zoom)),
    potatoes,
    tallies: Map(),
  }
}

pub fn Figures.draw(edit self, pen: Pen, crossing: Crossing, camera: Camera) {
  (herd, manifest) = (crossing.herd, crossing.cargo.manifest)
  for number, llama in herd.llamas {
    @puppets[number].draw(pen, llama, manifest.is_seated(number), herd)
    count = (manifest.load(number), manifest.limits[number])
    if not @tallies.has(count) {
      @tallies[count] = Patch(llama_motifs.tally(count.0, count.1), @zoom)
    }

    @tallies[count].draw(pen, llama.body().origin, angle: llama.body().angle)
  }

  for id, potato in crossing.cargo.potatoes {
    @potatoes[id].draw(pen, camera.shown_at(potato.position), angle: potato.angle)
  }

  for number, llama in herd.llamas { @puppets[number].draw_frame(pen, llama) }
}
