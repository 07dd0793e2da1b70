// Makes the coin that a design describes, and pictures of it. This runs as Wasm, in a worker.
import shading { Vec2 }
import ./engraving/die { Die }
import ./engraving/dies { obverse_die, reverse_die }
import ./picture/edge { Facet }
import ./picture/finish { Spot, aging_of, finish }
import ./picture/grain { Grain, grain_of }
import ./picture/light
import ./picture/pose { Frame, Lamp, Pose }
import ./recipe
import ./rules/assay { Assay, Section, assay, section }
import ./rules/coin { Coin, Side }
import ./rules/design { Design }
import ./rules/grid { GridSize }
import ./rules/metal { colors_of }
import ./rules/strike { Striking, strike }

// The coin in one pose. `pixels` are the lit face that's showing, which `frame` puts in the room.
pub data Picture {
  grid_size: Int,
  pixels: List<u8>,
  frame: Frame,
  facets: List<Facet>,
  silhouette: List<Vec2>,
}

// What has been made for one side.
data Bench { grain: List<Grain>, die: Die, spots: List<Spot> = [] }

// A workshop keeps each stage of its work, and redoes only those that a change has spoiled. So
// moving the lamp doesn't age the coin again, and aging it doesn't cut new dies.
pub unique type Workshop {
  pub readonly grid_size: GridSize,
  pub readonly design: Design,
  obverse: Bench,
  reverse: Bench,
  fresh: Coin,
  worn: Coin,
}
  // No stage is ever out of date, whatever changes have led here.
  claim identical(@obverse.die, obverse_die(@design.portrait, @design.obverse_words, @grid_size))
  claim identical(
    @reverse.die,
    reverse_die(@design.emblem, @design.surround, @design.reverse_words, @design.date, @grid_size),
  )
  claim identical(@obverse.grain, grain_of(@grid_size, 1))
  claim identical(@reverse.grain, grain_of(@grid_size, 2))
  claim identical(@fresh, strike(@obverse.die, @reverse.die, @design.striking))
  claim identical(@worn, @fresh.worn(@design.handling()))
  claim identical(
    @obverse.spots,
    finish(
      @fresh.obverse,
      @worn.obverse,
      @grid_size,
      @obverse.grain,
      aging_of(@design.metal, @design.age),
    ),
  )
  claim identical(
    @reverse.spots,
    finish(
      @fresh.reverse,
      @worn.reverse,
      @grid_size,
      @reverse.grain,
      aging_of(@design.metal, @design.age),
    ),
  )

export fn Workshop.new(grid_size: GridSize, design: Design) -> Workshop {
  claim result.grid_size == grid_size and result.design == design

  var obverse = Bench { grain: grain_of(grid_size, 1), die: cut_die(design, :obverse, grid_size) }
  var reverse = Bench { grain: grain_of(grid_size, 2), die: cut_die(design, :reverse, grid_size) }
  fresh = strike(obverse.die, reverse.die, design.striking)
  worn = age(fresh, design, grid_size, edit obverse, edit reverse)
  Workshop { grid_size, design, obverse, reverse, fresh, worn }
}

export fn Workshop.make(edit self, design: Design) {
  claim @grid_size == old @grid_size and @design == design

  before = replace(edit @design, design)
  is_new_obverse =
    design.portrait != before.portrait or design.obverse_words != before.obverse_words
  is_new_reverse = design.emblem != before.emblem
    or design.surround != before.surround
    or design.reverse_words != before.reverse_words
    or design.date != before.date
  if is_new_obverse { @obverse.die = cut_die(design, :obverse, @grid_size) }
  if is_new_reverse { @reverse.die = cut_die(design, :reverse, @grid_size) }
  if is_new_obverse or is_new_reverse or design.striking != before.striking {
    @fresh = strike(@obverse.die, @reverse.die, design.striking)
  }

  if design != before {
    @worn = age(@fresh, design, @grid_size, edit @obverse, edit @reverse)
  }
}

fn cut_die(design: Design, side: Side, grid_size: GridSize) -> Die {
  match side {
    :obverse => obverse_die(design.portrait, design.obverse_words, grid_size)
    :reverse =>
      reverse_die(design.emblem, design.surround, design.reverse_words, design.date, grid_size)
  }
}

// Returns the worn coin, and leaves each side's finish on its bench.
fn age(
  fresh: Coin,
  design: Design,
  grid_size: GridSize,
  edit obverse: Bench,
  edit reverse: Bench,
) -> Coin {
  worn = fresh.worn(design.handling())
  aging = aging_of(design.metal, design.age)
  obverse.spots = finish(fresh.obverse, worn.obverse, grid_size, obverse.grain, aging)
  reverse.spots = finish(fresh.reverse, worn.reverse, grid_size, reverse.grain, aging)
  worn
}

fn Workshop.bench(self, side: Side) -> read Bench {
  if side == :obverse { @obverse } else { @reverse }
}

export fn Workshop.picture(self, pose: Pose, lamp: Lamp) -> Picture {
  claim if recipe.picture(@design, @grid_size, pose, lamp) returns plain {
    identical(result, plain)
  }

  side = pose.side_showing()
  frame = pose.frame(side)
  colors = colors_of(@design.metal)
  outline = @design.striking.outline()
  aging = aging_of(@design.metal, @design.age)
  Picture {
    grid_size: @grid_size,
    pixels: light.lit_face(@bench(side).spots, @grid_size, colors, light.room_for(frame, lamp)),
    frame,
    facets: edge.facets(outline, pose.frame(:obverse), lamp, colors, aging),
    silhouette: edge.silhouette(outline, pose.frame(:obverse)),
  }
}

export fn Workshop.assay(self) -> Assay {
  claim if recipe.weighed(@design, @grid_size) returns plain { identical(result, plain) }

  if @design.striking.clipping == 0 {
    return assay(@fresh, @worn, @design.metal, @design.striking, @design.size)
  }

  whole = strike(@obverse.die, @reverse.die, Striking { ..@design.striking, clipping: 0 })
  assay(whole, @worn, @design.metal, @design.striking, @design.size)
}

export fn Workshop.section(self) -> Section {
  claim if recipe.cut_through(@design, @grid_size) returns plain { result == plain }

  section(@fresh, @worn, @design.striking, @design.size)
}
