import random
import shading { Vec3, vec2, vec3 }
import ./rules/age { Age }
import ./rules/grid { position_of }
import ./rules/outline { Shape }
import ./rules/samples { sample_design }

type Part =
  | portrait
  | emblem
  | surround
  | obverse_words
  | reverse_words
  | date
  | metal
  | striking
  | age

fn with_part(design: Design, part: Part, from: Design) -> Design {
  match part {
    :portrait => Design { ..design, portrait: from.portrait }
    :emblem => Design { ..design, emblem: from.emblem }
    :surround => Design { ..design, surround: from.surround }
    :obverse_words => Design { ..design, obverse_words: from.obverse_words }
    :reverse_words => Design { ..design, reverse_words: from.reverse_words }
    :date => Design { ..design, date: from.date }
    :metal => Design { ..design, metal: from.metal }
    :striking => Design { ..design, striking: from.striking }
    :age => Design { ..design, age: from.age }
  }
}

const poses: List<Pose> = [Pose { turn: 20 }, Pose { turn: 200 }]

fn pictures(workshop: Workshop) -> List<Picture> {
  poses.map(pose => workshop.picture(pose, Lamp {}))
}

test "whichever part is changed, a workshop makes the same coin as a new workshop would" {
  set_time_limit(120s)
  other = Design {
    ..sample_design(3),
    emblem: :keys,
    surround: :shield,
    date: "1204",
    metal: :iron,
  }

  changed = with_part(Design {}, each(Part.all), other)
  var workshop = Workshop(64, Design {})
  before = pictures(workshop)
  workshop.make(changed)
  expect pictures(workshop) != before and pictures(workshop) == pictures(Workshop(64, changed))
}

// The claims say nothing about a recipe that panics, so this sees that it doesn't.
test "the recipe can be followed, and gives what the workshop does" {
  set_time_limit(120s)
  design = sample_design(each(0..3))
  workshop = Workshop(64, design)
  expect pictures(workshop) == poses.map(pose => recipe.picture(design, 64, pose, Lamp {}))
  expect workshop.assay() == recipe.weighed(design, 64)
  expect workshop.section() == recipe.cut_through(design, 64)
}

test "each side is pictured at its worn height, and polished just where it has worn" {
  set_time_limit(120s)
  var workshop = Workshop(120, Design { age: Age {} })
  workshop.make(Design { age: Age { handled: 300 } })
  for side in Side.all {
    (fresh, worn) = (workshop.fresh.face(side).heights, workshop.worn.face(side).heights)
    spots = workshop.bench(side).spots
    for cell, spot in spots {
      expect F64(spot.height * 165_000.0).is_near(F64(worn[cell]), 0.1)
      expect (spot.polish > 0.0) == (worn[cell] < fresh[cell])
    }

    expect spots.count(spot => spot.polish == 1.0) > spots.size / 20
  }
}

test "on a real coin, each century only lowers both faces" {
  set_time_limit(120s)
  design = sample_design(each(0..4))
  var workshop = Workshop(120, Design { ..design, age: Age {} })
  expect workshop.worn == workshop.fresh
  for century in 1..=5 {
    before = workshop.worn
    workshop.make(Design { ..design, age: Age { handled: 100 * century } })
    for side in Side.all {
      (earlier, later) = (before.face(side).heights, workshop.worn.face(side).heights)
      expect List
        .filled_by(later.size, cell => later[cell] <= earlier[cell])
        .all(is_lower => is_lower)
    }

    expect workshop.worn.volume() < before.volume()
  }
}

test "the first wear on a portrait is on its high points, and the field is never touched" {
  set_time_limit(120s)
  var workshop = Workshop(200, Design { metal: :silver, age: Age { handled: 30 } })
  fresh = workshop.fresh.obverse.heights

  // These are the cells away from the rim, whose own edge is exposed too.
  inner = List
    .filled_by(200 * 200, cell => cell)
    .filter(cell => (cell % 200 - 100).pow(2) + (cell / 200 - 100).pow(2) < 65 * 65)
  touched = inner.filter(cell => workshop.worn.obverse.heights[cell] < fresh[cell])
  highest = inner.max_by(cell => fresh[cell]) else 0
  expect touched.has(highest) and touched.size < inner.size / 10
  expect touched.all(cell => fresh[cell] > 13_000)

  workshop.make(Design { age: Age { handled: 500 } })
  expect inner.all(cell => fresh[cell] > 9400 or workshop.worn.obverse.heights[cell] == fresh[cell])
}

test "a date changes nothing in the obverse's picture, or in the cut through it" {
  set_time_limit(120s)
  design = sample_design(each(0..4))
  (plain, dated) = (Workshop(120, design), Workshop(120, Design { ..design, date: "MMCCXLIV" }))
  expect pictures(dated)[0] == pictures(plain)[0] and dated.section() == plain.section()
  expect pictures(dated)[1] != pictures(plain)[1]
}

// The most that the lettering has added to any cell of the reverse, in its upper and lower halves.
fn lettering_heights(age: Age) -> List<Int> {
  bare = Design { reverse_words: "", striking: Striking { shape: :round }, age }
  field = Workshop(200, bare).worn.reverse.heights
  heights =
    Workshop(200, Design { ..bare, reverse_words: "ONE PENNY", date: "1906" }).worn.reverse.heights
  added = List.filled_by(200 * 200, cell => Int(heights[cell]) - Int(field[cell]))
  added.chunks(200 * 100).map(half => half.max() else 0)
}

test "after 500 years in hand, the date stands lower than when it was new, as the words do" {
  set_time_limit(120s)
  (new, spent) = (lettering_heights(Age {}), lettering_heights(Age { handled: 500 }))
  for half in 0..2 { expect new[half] > 2000 and spent[half] < new[half] / 2 }
}

test "burial takes no metal" {
  workshop = Workshop(64, Design { age: Age { buried: 500 } })
  expect workshop.worn == workshop.fresh
}

test "lying flat, the two pictures have mirrored outlines" (striking: Striking) {
  set_time_limit(120s)
  workshop = Workshop(32, Design { striking, obverse_words: "", reverse_words: "" })
  (front, back) = (
    workshop.picture(Pose {}, Lamp {}).pixels,
    workshop.picture(Pose { turn: 180 }, Lamp {}).pixels,
  )
  for cell in 0..32 * 32 {
    opposite = cell / 32 * 32 + 31 - cell % 32
    expect front[4 * cell + 3] == back[4 * opposite + 3]
  }
}

// The alpha of a picture at a point of its own face, in coin units.
fn opacity_at(picture: Picture, point: Vec2) -> u8 {
  cell = (point + vec2(1, 1)) * (F32(picture.grid_size) / 2.0)
  (x, y) = (
    cell.x.to_int_clamped(0, picture.grid_size - 1),
    cell.y.to_int_clamped(0, picture.grid_size - 1),
  )
  picture.pixels[4 * (y * picture.grid_size + x) + 3]
}

test "on either side, the shadow is cast by the outline of the face" (striking: Striking) {
  set_time_limit(120s)
  workshop = Workshop(100, Design { striking, obverse_words: "", reverse_words: "" })
  for turn in [F32(0), 180] {
    picture = workshop.picture(Pose { turn }, Lamp {})
    expect picture.silhouette.size == 180
    for point in picture.silhouette {
      expect opacity_at(picture, point * 0.95) == 255 and opacity_at(picture, point * 1.05) < 128
    }
  }
}

// The face is drawn 0.052 in front of the coin's middle, where the edge has to meet it.
fn expect_edge_to_meet_face(striking: Striking) {
  workshop = Workshop(100, Design { striking, obverse_words: "", reverse_words: "" })
  for turn in [F32(-40), 40, 140, 220] {
    flat = workshop.picture(Pose { turn }.flat(), Lamp {})
    tilted = workshop.picture(Pose { turn }, Lamp {})
    (across, out) = (tilted.frame.across.x, tilted.frame.out.x)

    // The edge runs from the top of the coin to the bottom, without a gap.
    levels = tilted.silhouette.map(point => point.y).sorted_by(y => F64(y))
    spans = tilted.facets.map(facet => (facet.corners[0].y, facet.corners[1].y))
    for index in 1..levels.size {
      y = (levels[index - 1] + levels[index]) / 2.0
      expect spans.count(((from, to)) => min(from, to) - 1e-6 <= y <= max(from, to) + 1e-6) >= 3
    }

    // Each piece of the edge is three bands, from one face to the other.
    for bands in tilted.facets.chunks(3) {
      corners = bands.flat_map(band => [band.corners[0], band.corners[3]])
      nearest = corners.max_by(corner => corner.x * out) else panic("a band has corners")
      on_face = vec2((nearest.x - 0.052 * out) / across, nearest.y)
      expect opacity_at(flat, on_face * 0.95) == 255 and opacity_at(flat, on_face * 1.05) < 128
    }
  }
}

test "on either side, the edge of a tilted coin meets the outline of its face" (
  striking: Striking,
) {
  set_time_limit(120s)
  expect_edge_to_meet_face(striking)
}

test "the edge is whole even where the shears have left most of it facing away" {
  expect_edge_to_meet_face(Striking { shape: :round, seed: 9277, clipping: 99 })
}

// The point of a picture that's painted over a point of the coin, given in its face's frame.
fn in_front_of(point: Vec3, frame: Frame) -> Vec2 {
  to_eye = frame.from_room(vec3(0, 0, 1))
  point.xy() - to_eye.xy() * ((point.z - 0.052) / to_eye.z)
}

// The edge's facets stop at 0.052, so the face has to hide whatever is behind the metal above that.
// A cell stands for the lowest of those around it, which leaves out the picture's soft border.
fn expect_solid(workshop: Workshop, pose: Pose) {
  picture = workshop.picture(pose, Lamp {})
  (grid_size, spots) = (picture.grid_size, workshop.bench(pose.side_showing()).spots)
  var tried = 0
  for cell in grid_size + 1..grid_size * grid_size - grid_size - 1 {
    around = [-1, 0, 1].flat_map(row => spots[cell + row * grid_size - 1..][..3].list())
    if around.any(spot => spot.cover < 1.0) { continue }
    top = around.map(spot => spot.height).min() else panic("there are nine")
    place = vec2(position_of(cell % grid_size, grid_size), position_of(cell / grid_size, grid_size))

    // Nearly edge on, the relief is drawn lower than it is.
    for level in if picture.frame.out.z < 0.35 {
      [F32(0.052)].list()
    } else {
      [0.052, 0.06, 0.07, top]
    } {
      if not (0.052 <= level <= top) { continue }
      expect opacity_at(picture, in_front_of(Vec3.of(place, level), picture.frame)) == 255
      tried += 1
    }
  }

  expect tried > grid_size * grid_size / 10
}

test "however a coin is struck, clipped and tilted, nothing shows through its metal" {
  set_time_limit(240s)
  var dice = random.new(each(0..12))
  striking = Striking {
    shape: Shape.all[dice.below(Shape.all.size)],
    seed: dice.below(10_000),
    right: dice.below(61) - 30,
    down: dice.below(61) - 30,
    clipping: dice.below(101),
  }

  workshop = Workshop(200, Design { ..sample_design(dice.below(1000)), striking })
  for _ in 0..6 {
    expect_solid(workshop, Pose { turn: F32(dice.below(360)), lean: F32(dice.below(141) - 70) })
  }
}
