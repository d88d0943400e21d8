// A design, with all that's worked out from it. That's done once for each edit, and not each frame.
import ./captions { Caption }
import ./design { Design }
import ./symbols { Footprint }

pub type Snapshot {
  pub readonly design: Frozen<Design>,
  // Has one for each of the design's parts.
  pub readonly footprints: List<Footprint>,
  pub readonly captions: List<Caption>,
}

pub fn Snapshot.of(take drawn: Design) -> Frozen<Snapshot> {
  Frozen.of(Snapshot {
    footprints: drawn.parts.all.map(part => part.footprint()),
    captions: captions.lay_out(drawn),
    design: Frozen.of(drawn),
  })
}
