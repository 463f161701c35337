// The sampler's remarks.
import ./rules/passes { Pass }

// These are stitched into the sky, from the start of the trail to its end.
pub table mottoes(pass: Pass) -> List<Str> {
  :meadow      => ["The llamas will carry forty.\nYou have forty one.", "A potato in the air\nis the concern of no one."]
  :windy_gap   => ["The wind also\nhas opinions.", "Nobody has suggested\neating it.", "What goes up\nwill be counted."]
  :low_wood    => ["A llama does not duck.\nIt may happen to sit.", "The short ones\nare not gloating.", "No tree was\napologized to."]
  :gorge       => ["The bridge was\ninspected once.", "Where one sits,\nall must lean.", "The river had hoped\nfor a potato."]
  :salt_flats  => ["The others had\nthe day off.", "Twenty each.\nIt was put in writing.", "All this salt,\nand still no supper."]
  :summit      => ["It is dark.\nThey can still count.", "The stars number\nmore than forty.", "The view was\nnot remarked upon."]
  :market_road => ["Derek has\na note from his doctor.", "Patience is a virtue.\nSo is arithmetic.", "Nearly there,\nas far as anyone cares.", "The order\nwas for forty."]
}
