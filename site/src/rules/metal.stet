import shading { Rgb, rgb }

// `density` is in grams per cubic centimeter, and `softness` is how fast it wears, where silver is
// 100. `tarnishing` is how readily it darkens.
pub table Metal | title: Str | density: F64 | softness: Int | tarnishing: F32 {
  gold          | "Gold"     | 19.3         | 120           | 0.8
  electrum      | "Electrum" | 14.0         | 105           | 0.85
  silver        | "Silver"   | 10.5         | 100           | 1.0
  copper        | "Copper"   | 8.9          | 90            | 1.15
  bronze        | "Bronze"   | 8.7          | 75            | 1.15
  iron          | "Iron"     | 7.9          | 55            | 1.2
}

// The colors of the clean metal, of its tarnish, and of the crust that it grows in the ground.
pub data Colors { bright: Rgb, tarnish: Rgb, crust: Rgb }

pub table colors_of(metal: Metal) -> Colors {
  :gold     => colors(rgb(1.0, 0.66, 0.2), rgb(0.14, 0.055, 0.014), rgb(0.24, 0.14, 0.07))
  :electrum => colors(rgb(0.95, 0.79, 0.43), rgb(0.12, 0.075, 0.03), rgb(0.22, 0.16, 0.09))
  :silver   => colors(rgb(0.88, 0.87, 0.84), rgb(0.045, 0.04, 0.04), rgb(0.075, 0.07, 0.085))
  :copper   => colors(rgb(0.95, 0.42, 0.25), rgb(0.06, 0.025, 0.016), rgb(0.07, 0.2, 0.15))
  :bronze   => colors(rgb(0.72, 0.43, 0.17), rgb(0.045, 0.03, 0.014), rgb(0.075, 0.16, 0.11))
  :iron     => colors(rgb(0.36, 0.38, 0.41), rgb(0.025, 0.022, 0.022), rgb(0.125, 0.05, 0.024))
}

fn colors(bright: Rgb, tarnish: Rgb, crust: Rgb) -> Colors { Colors { bright, tarnish, crust } }
