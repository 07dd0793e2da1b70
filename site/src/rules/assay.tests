import shading { vec2 }
import ../engraving/die { Die }
import ./strike { strike }

// The obverse has a bead 0.8 mm high in the middle, and the reverse is plain.
fn beaded(striking: Striking) -> Coin {
  var die = Die(100)
  die.bead(vec2(1, 1), 5, fullness: 1)
  strike(die, Die(100), striking)
}

test "the cut goes through the middle of the obverse's die, wherever that has landed" {
  striking = Striking { down: each(-20, 0, 30) }
  fresh = beaded(striking)
  cut = section(fresh, fresh.worn(100), striking, 30)
  expect cut.fresh[50] > 16_000
  expect 11_000 < cut.worn[50] < cut.fresh[50] - 1000
}

test "handling alone leaves a coin short, by the weight of what has worn away" {
  fresh = beaded(Striking {})
  worn = fresh.worn(500)
  Assay { grams, full_grams, .. } = assay(fresh, worn, :silver, Striking {}, 30)
  expect grams < full_grams
  expect (full_grams - grams).is_near((fresh.volume() - worn.volume()) * 0.0105, 1e-9)
}

test "a clipped coin is measured where it's widest, even if that isn't through its middle" {
  striking = Striking { shape: :scalloped, seed: 9, clipping: 60 }
  coin = beaded(striking)
  expect assay(coin, coin, :silver, striking, 30).millimeters.is_near(30.66, 0.01)
}

// A cell is 0.165 mm wide, and the middle of the last one may be a cell short of a corner.
test "any coin is as wide as the two farthest cells of its metal are apart" (striking: Striking) {
  set_time_limit(120s)
  coin = strike(Die(200), Die(200), striking)
  var ends = List<(Int, Int)>()
  for y, row in coin.obverse.cover.chunks(200) {
    ends.push((row.find_where(cover => cover >= 128) else continue, y))
    ends.push((row.find_last_where(cover => cover >= 128) else continue, y))
  }

  var farthest = 0
  for (x, y) in ends {
    for (other_x, other_y) in ends {
      farthest = max(farthest, (x - other_x).pow(2) + (y - other_y).pow(2))
    }
  }

  measured = assay(coin, coin, :silver, striking, 30).millimeters
  expect measured.is_near(0.165 * F64(farthest).sqrt(), 0.33)
}

test "weight goes by the cube of the size, and width by the size" {
  size = each(12..=45)
  fresh = beaded(Striking {})
  worn = fresh.worn(500)
  standard = assay(fresh, worn, :silver, Striking {}, 30)
  scaled = assay(fresh, worn, :silver, Striking {}, size)
  expect (scaled.grams * 27_000.0).is_near(standard.grams * F64(size * size * size), 1e-6)
  expect (scaled.millimeters * 30.0).is_near(standard.millimeters * F64(size), 1e-9)
  expect scaled.percent_short().is_near(standard.percent_short(), 1e-9)
}
