// What coin a design describes, and what it looks like, worked out from scratch each time. The page
// never runs this. It's what the workshop and the photograph are proved to give, so it must stay
// apart from their code.
import ./engraving/dies { obverse_die, reverse_die }
import ./picture/edge
import ./picture/finish { Spot, aging_of, finish }
import ./picture/grain { grain_of }
import ./picture/light
import ./picture/pose { Lamp, Pose }
import ./rules/age { Age }
import ./rules/assay { Assay, Section, assay, section }
import ./rules/catalog { Entry, entry_for }
import ./rules/coin { Coin, Side, handling_only_lowers }
import ./rules/design { Date, Design, share_rim, years_only_add_up }
import ./rules/grid { GridSize }
import ./rules/label { Label }
import ./rules/metal { colors_of }
import ./rules/sizing { CoinSize }
import ./rules/strike { Striking, strike }
import ./workshop { Picture }

// The coin on the day that it was struck, less what has been clipped from it.
pub fn fresh_coin(design: Design, grid_size: GridSize) -> Coin {
  claim result.grid_size == grid_size

  strike(
    obverse_die(design.portrait, design.obverse_words, grid_size),
    reverse_die(design.emblem, design.surround, design.reverse_words, design.date, grid_size),
    design.striking,
  )
}

pub fn worn_coin(design: Design, grid_size: GridSize) -> Coin {
  fresh_coin(design, grid_size).worn(design.handling())
}

fn surface(design: Design, grid_size: GridSize, side: Side) -> List<Spot> {
  finish(
    fresh_coin(design, grid_size).face(side),
    worn_coin(design, grid_size).face(side),
    grid_size,
    grain_of(grid_size, if side == :obverse { 1 } else { 2 }),
    aging_of(design.metal, design.age),
  )
}

// Whichever side is showing, the edge and the shadow come from the one outline.
pub fn picture(design: Design, grid_size: GridSize, pose: Pose, lamp: Lamp) -> Picture {
  side = pose.side_showing()
  colors = colors_of(design.metal)
  outline = design.striking.outline()
  room = light.room_for(pose.frame(side), lamp)
  Picture {
    grid_size,
    pixels: light.lit_face(surface(design, grid_size, side), grid_size, colors, room),
    frame: pose.frame(side),
    facets: edge.facets(
      outline,
      pose.frame(:obverse),
      lamp,
      colors,
      aging_of(design.metal, design.age),
    ),
    silhouette: edge.silhouette(outline, pose.frame(:obverse)),
  }
}

pub fn weighed(design: Design, grid_size: GridSize) -> Assay {
  unclipped = Design { ..design, striking: Striking { ..design.striking, clipping: 0 } }
  assay(
    fresh_coin(unclipped, grid_size),
    worn_coin(design, grid_size),
    design.metal,
    design.striking,
    design.size,
  )
}

pub fn entry(design: Design, label: Label, grid_size: GridSize) -> Entry {
  entry_for(design, label, weighed(design, grid_size))
}

pub fn cut_through(design: Design, grid_size: GridSize) -> Section {
  section(fresh_coin(design, grid_size), worn_coin(design, grid_size), design.striking, design.size)
}

// A size changes no cell of either face, so the rules on lettering, wear and the outline are the
// same at every size.
pub proof fn size_only_scales(design: Design, other: CoinSize, grid_size: GridSize) {
  claim if worn_coin(design, grid_size) returns standard
      and worn_coin(Design { ..design, size: other }, grid_size) returns scaled {
    identical(scaled, standard)
  }
}

// Dating a coin changes no cell of its obverse, however it's struck and worn.
pub proof fn date_spares_obverse(design: Design, date: Date, grid_size: GridSize) {
  require share_rim(design.reverse_words, date)
  claim if worn_coin(design, grid_size) returns before
      and worn_coin(Design { ..design, date }, grid_size) returns after {
    identical(after.obverse, before.obverse)
  }
}

// Turning the dials of age changes only how far the same coin has worn. More years in hand raise no
// point of either side, whatever the years in the ground.
pub proof fn years_only_lower(
  design: Design,
  older: Age,
  grid_size: GridSize,
  side: Side,
  cell: Int,
) {
  require design.age.handled <= older.handled, 0 <= cell < grid_size * grid_size

  spec aged = Design { ..design, age: older }
  claim if worn_coin(design, grid_size) returns before
      and worn_coin(aged, grid_size) returns after {
    after.face(side).heights[cell] <= before.face(side).heights[cell]
  }

  years_only_add_up(design, aged)
  if fresh_coin(design, grid_size) returns fresh {
    handling_only_lowers(fresh, side, cell, design.handling(), aged.handling())
  }
}
