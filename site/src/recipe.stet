// What coin a design describes, and what it looks like, worked out from scratch each time. The page
// never runs this. It's what the workshop and the photograph are proved to give, so it must stay
// apart from their code.
import ./engraving/dies { obverse_die, reverse_die }
import ./picture/edge
import ./picture/finish { Spot, aging_of, finish }
import ./picture/grain { grain_of }
import ./picture/light
import ./picture/pose { Lamp, Pose }
import ./rules/age { Age }
import ./rules/assay { Assay, Section, assay, section }
import ./rules/catalog { Entry, entry_for }
import ./rules/coin { Coin, Side, handling_only_lowers }
import ./rules/design { Date, Design, share_rim, years_only_add_up }
import ./rules/grid { GridSize }
import ./rules/label { Label }
import ./rules/metal { colors_of }
import ./rules/sizing { CoinSize }
import ./rules/strike { Striking, strike }
import ./workshop { Picture }

// The coin on the day that it was struck, less what has been clipped from it.
pub fn fresh_coin(design: Design, size: GridSize) -> Coin {
  claim result.size == size

  strike(
    obverse_die(design.portrait, design.obverse_words, size),
    reverse_die(design.emblem, design.surround, design.reverse_words, design.date, size),
    design.striking,
  )
}

pub fn worn_coin(design: Design, size: GridSize) -> Coin {
  fresh_coin(design, size).worn(design.handling())
}

fn surface(design: Design, size: GridSize, side: Side) -> List<Spot> {
  finish(
    fresh_coin(design, size).face(side),
    worn_coin(design, size).face(side),
    size,
    grain_of(size, if side == :obverse { 1 } else { 2 }),
    aging_of(design.metal, design.age),
  )
}

// Whichever side is showing, the edge and the shadow come from the one outline.
pub fn picture(design: Design, size: GridSize, pose: Pose, lamp: Lamp) -> Picture {
  side = pose.side_showing()
  colors = colors_of(design.metal)
  outline = design.striking.outline()
  room = light.room_for(pose.frame(side), lamp)
  Picture {
    size,
    pixels: light.lit_face(surface(design, size, side), size, colors, room),
    frame: pose.frame(side),
    facets: edge.facets(
      outline,
      pose.frame(:obverse),
      lamp,
      colors,
      aging_of(design.metal, design.age),
    ),
    silhouette: edge.silhouette(outline, pose.frame(:obverse)),
  }
}

pub fn weighed(design: Design, size: GridSize) -> Assay {
  unclipped = Design { ..design, striking: Striking { ..design.striking, clipping: 0 } }
  assay(
    fresh_coin(unclipped, size),
    worn_coin(design, size),
    design.metal,
    design.striking,
    design.size,
  )
}

pub fn entry(design: Design, label: Label, size: GridSize) -> Entry {
  entry_for(design, label, weighed(design, size))
}

pub fn cut_through(design: Design, size: GridSize) -> Section {
  section(fresh_coin(design, size), worn_coin(design, size), design.striking, design.size)
}

// A size changes no cell of either face, so the rules on lettering, wear and the outline are the
// same at every size.
pub proof fn size_only_scales(design: Design, other: CoinSize, size: GridSize) {
  claim if worn_coin(design, size) returns standard
      and worn_coin(Design { ..design, size: other }, size) returns scaled {
    identical(scaled, standard)
  }
}

// Dating a coin changes no cell of its obverse, however it's struck and worn.
pub proof fn date_spares_obverse(design: Design, date: Date, size: GridSize) {
  require share_rim(design.reverse_words, date)
  claim if worn_coin(design, size) returns before
      and worn_coin(Design { ..design, date }, size) returns after {
    identical(after.obverse, before.obverse)
  }
}

// Turning the dials of age changes only how far the same coin has worn. More years in hand raise no
// point of either side, whatever the years in the ground.
pub proof fn years_only_lower(design: Design, older: Age, size: GridSize, side: Side, cell: Int) {
  require design.age.handled <= older.handled, 0 <= cell < size * size

  spec aged = Design { ..design, age: older }
  claim if worn_coin(design, size) returns before and worn_coin(aged, size) returns after {
    after.face(side).heights[cell] <= before.face(side).heights[cell]
  }

  years_only_add_up(design, aged)
  if fresh_coin(design, size) returns fresh {
    handling_only_lowers(fresh, side, cell, design.handling(), aged.handling())
  }
}
