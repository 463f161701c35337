import ./embroidery { longest_stitch }

test "every trail's scenery can be stitched, with no stitch too long to cross between squares" {
  for layer in of(Pass.all[each(0..7)]).layers {
    :thread(_, _, stitches) = layer else continue
    expect stitches.all(stitch => stitch.from.distance_to(stitch.to) < longest_stitch)
  }
}
