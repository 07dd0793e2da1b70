// Makes the coin that a design describes, and pictures of it. This runs as Wasm, in a worker.
import shading { Vec2 }
import ./engraving/arms { engrave_arms }
import ./engraving/bust { engrave_bust }
import ./engraving/die { Die }
import ./engraving/rim
import ./picture/edge { Facet }
import ./picture/finish { Spot, aging_of, finish }
import ./picture/grain { Grain, grain_of }
import ./picture/light
import ./picture/pose { Frame, Lamp, Pose }
import ./rules/assay { Assay, Section, assay, section }
import ./rules/coin { Coin, Side }
import ./rules/design { Design, Inscription }
import ./rules/grid { GridSize }
import ./rules/metal { colors_of }
import ./rules/strike { strike }

// The coin in one pose. `pixels` are the lit face that's showing, which `frame` puts in the room.
pub data Picture {
  size: Int,
  pixels: List<u8>,
  frame: Frame,
  facets: List<Facet>,
  silhouette: List<Vec2>,
}

// What has been made for one side.
data Bench { grain: List<Grain>, die: Die, spots: List<Spot> = [] }

// A workshop keeps each stage of its work, and redoes only those that a change has spoiled. So
// moving the lamp doesn't age the coin again, and aging it doesn't cut new dies.
pub unique type Workshop {
  size: GridSize,
  design: Design,
  obverse: Bench,
  reverse: Bench,
  fresh: Coin,
  worn: Coin,
}

export fn Workshop.new(size: GridSize, design: Design) -> Workshop {
  obverse = Bench { grain: grain_of(size, 1), die: cut_die(design, :obverse, size) }
  reverse = Bench { grain: grain_of(size, 2), die: cut_die(design, :reverse, size) }
  fresh = strike(obverse.die, reverse.die, design.striking)
  var workshop = Workshop { size, design, obverse, reverse, fresh, worn: fresh }
  workshop.age()
  workshop
}

export fn Workshop.make(edit self, design: Design) {
  before = replace(edit @design, design)
  is_new_obverse =
    design.portrait != before.portrait or design.obverse_words != before.obverse_words
  is_new_reverse = design.emblem != before.emblem
    or design.surround != before.surround
    or design.reverse_words != before.reverse_words
  if is_new_obverse { @obverse.die = cut_die(design, :obverse, @size) }
  if is_new_reverse { @reverse.die = cut_die(design, :reverse, @size) }
  if is_new_obverse or is_new_reverse or design.striking != before.striking {
    @fresh = strike(@obverse.die, @reverse.die, design.striking)
  }

  if design != before { @age() }
}

fn cut_die(design: Design, side: Side, size: GridSize) -> Die {
  var die = Die(size)
  match side {
    :obverse => engrave_bust(edit die, design.portrait)
    :reverse => engrave_arms(edit die, design.emblem, design.surround)
  }

  rim.engrave_border(edit die)
  rim.engrave_legend(edit die, design.legend(side))
  die.soften(0.17)
  die
}

fn Workshop.age(edit self) {
  @worn = @fresh.worn(@design.handling())
  aging = aging_of(@design.metal, @design.age)
  @obverse.spots = finish(@fresh.obverse, @worn.obverse, @size, @obverse.grain, aging)
  @reverse.spots = finish(@fresh.reverse, @worn.reverse, @size, @reverse.grain, aging)
}

fn Workshop.bench(self, side: Side) -> read Bench {
  if side == :obverse { @obverse } else { @reverse }
}

export fn Workshop.picture(self, pose: Pose, lamp: Lamp) -> Picture {
  side = pose.side_showing()
  frame = pose.frame(side)
  colors = colors_of(@design.metal)
  outline = @design.striking.outline()
  aging = aging_of(@design.metal, @design.age)
  Picture {
    size: @size,
    pixels: light.lit_face(@bench(side).spots, @size, colors, light.room_for(frame, lamp)),
    frame,
    facets: edge.facets(outline, pose.frame(:obverse), lamp, colors, aging),
    silhouette: edge.silhouette(outline, pose.frame(:obverse)),
  }
}

export fn Workshop.assay(self) -> Assay { assay(@fresh, @worn, @design.metal, @design.striking) }

export fn Workshop.section(self) -> Section { section(@fresh, @worn, @design.striking) }
