// The sampler's remarks.
import ./rules/crossing { Crossing }
import ./rules/hollows { Hollows }
import ./rules/passes { Pass }

// These are stitched into the sky, from the start of the trail to its end.
pub table mottoes(pass: Pass) -> List<Str> {
  :meadow      => ["The llamas will carry forty.\nYou have forty one.", "A potato in the air\nis the concern of no one."]
  :windy_gap   => ["The wind also\nhas opinions.", "Nobody has suggested\neating it.", "What goes up\nwill be counted."]
  :low_wood    => ["A llama does not duck.\nIt may happen to sit.", "The short ones\nare not gloating.", "No tree was\napologized to."]
  :gorge       => ["The bridge was\ninspected once.", "Where one sits,\nall must lean.", "The river had hoped\nfor a potato."]
  :salt_flats  => ["The others had\nthe day off.", "Twenty each.\nIt was put in writing.", "All this salt,\nand still no supper."]
  :summit      => ["It is dark.\nThey can still count.", "The stars number\nmore than forty.", "The view was\nnot remarked upon."]
  :market_road => ["Derek has\na note from his doctor.", "Patience is a virtue.\nSo is arithmetic.", "Nearly there,\nas far as anyone cares.", "The order\nwas for forty."]
}

pub table blurb(pass: Pass) -> Str {
  :meadow      => "Four llamas, and no excuses."
  :windy_gap   => "A headwind, with gusts."
  :low_wood    => "Two branches, and two tall llamas."
  :gorge       => "A rope bridge, and fewer dots to aim by."
  :salt_flats  => "Two llamas, and two towers."
  :summit      => "Uphill, in a wind that can't decide."
  :market_road => "All of the above, and Derek."
}

pub table verdict(pass: Pass, rosettes: Int) -> Str {
  :market_road | _ => "The market took forty. You may carry the other one home."
  _            | 3 => "The llamas are beside themselves."
  _            | 2 => "The llamas have seen worse, and looked the same."
  _            | _ => "The potatoes will be sold as mashed."
}

fn name_of(attempt: Crossing, llama: Int) -> Text { attempt.herd.llamas[llama].character.title }

// What the picture shows, for someone who can't see it.
pub fn roll_call(attempt: Crossing) -> Text {
  manifest = attempt.cargo.manifest
  lines = List.filled_by(manifest.limits.size, llama => {
    posture = if manifest.is_seated(llama) { "sits" } else { "stands" }
    "{name_of(attempt, llama)} {posture} with {manifest.load(llama)} of {manifest.limits[llama]}."
  })

  lines.join(" ") + if attempt.is_tied() { " The herd is tied to a post." } else { "" }
}

// The close-up's marks, in words.
pub fn about_hollows(attempt: Crossing, marks: Hollows?) -> Text {
  if not attempt.cargo.manifest.is_all_loaded() {
    return "Seven marks will show the hollows once all 41 are aboard and at rest."
  }

  found = marks else return "Waiting for the load to settle, and trying its hollows…"
  words = found.stays.map(stays => if stays { "holds" } else { "sheds" }).join(", ")
  "{name_of(attempt, found.llama)} would keep the next potato at {found.stays.count(stays => stays)} "
    + "of 7 marks (●). From tail to head: {words}."
}

// Something that the player asked for, and didn't get.
pub type Setback = lob_refused | reload_gave_up

// What's happening, and what to do about it.
pub data Remark { news: Text, advice: Text = "" }

pub fn remark_on(attempt: Crossing) -> Remark {
  manifest = attempt.cargo.manifest
  if manifest.places.has(:handled) {
    return Remark { news: "A potato in the hand fools nobody.", advice: "It has to go on a llama." }
  }

  if attempt.is_tied() { return about_packing(attempt) }
  if manifest.places.has(:spilled) { return about_spills(attempt) }
  if attempt.herd.march.has_arrived() {
    return Remark { news: "The herd has arrived, and is unmoved." }
  }

  seated = manifest.first_seated() else {
    return about_the_way_ahead(attempt)
      else Remark { news: "Nobody is carrying it. The herd strolls on." }
  }

  news = sitting_down(attempt, seated)
  if manifest.places.has(:midair) {
    return Remark { news, advice: "Only a potato off that pile will help." }
  }

  if manifest.first_with_room() is some(other) {
    return Remark { news, advice: "{name_of(attempt, other)} has room, so fill that basket first." }
  }

  about_the_way_ahead(attempt) else Remark {
    news,
    advice: "Drag into the sky to lob. The bowls mark where the baskets will be.",
  }
}

fn sitting_down(attempt: Crossing, llama: Int) -> Text {
  "{name_of(attempt, llama)} has counted {attempt.cargo.manifest.load(llama)}, and has sat down."
}

fn about_packing(attempt: Crossing) -> Remark {
  manifest = attempt.cargo.manifest
  if manifest.is_all_loaded() and manifest.first_seated() is some(seated) {
    return Remark {
      news: sitting_down(attempt, seated),
      advice: if manifest.first_with_room() is some(other) {
        "{name_of(attempt, other)} has room, so fill that basket first."
      } else {
        "Drag into the sky to lob, which unties the herd for good."
      },
    }
  }

  spilled = manifest.count(:spilled)
  Remark {
    news: if spilled == 0 {
      "A potato is loose, but the herd is tied."
    } else {
      "The herd is tied, with {spilled.with_noun("potato", "potatoes")} to pack."
    },
    advice: "There's no lobbing until all 41 are aboard.",
  }
}

pub fn about_setback(attempt: Crossing, setback: Setback) -> Remark {
  spilled = attempt.cargo.manifest.count(:spilled)
  match setback {
    :lob_refused => Remark {
      news: "No lob until all 41 are aboard.",
      advice: "The herd stays tied.",
    }
    :reload_gave_up => Remark {
      news: "{spilled.with_noun("potato is", "potatoes are")} down, and Reload has given up.",
      advice: "Restack the pile that sheds.",
    }
  }
}

fn about_spills(attempt: Crossing) -> Remark {
  spilled = attempt.cargo.manifest.count(:spilled)
  if spilled == 1 and attempt.arcs.is_empty() {
    return Remark { news: "One potato is left over.", advice: "Drag it onto any llama." }
  }

  Remark {
    news: "{spilled.with_noun("potato has", "potatoes have")} spilled.",
    advice: "Nobody moves until the load is back on.",
  }
}

fn about_the_way_ahead(attempt: Crossing) -> Remark? {
  ducking = attempt.herd.march.touching()
    .first_where(snag => not attempt.cargo.manifest.is_seated(snag.llama))
  if ducking is some(snag) {
    name = name_of(attempt, snag.llama)
    return Remark {
      news: "{name} has met a branch.",
      advice: "Land the potato on {name}, who will sit, and so duck it.",
    }
  }

  if not attempt.herd.is_toiling_up_a_bridge() { return none }
  Remark {
    news: "The bridge is steep, and the going is slow.",
    advice: "A llama that sits nearer its start will tilt it.",
  }
}
