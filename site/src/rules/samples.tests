import ./design { Design }
import ./surprise { invented_coinage }

// One coin of a surprise, for tests that want varied designs. It may be any of them, since the
// cheapest is seldom gold.
pub fn sample_design(seed: Int) -> Design {
  coinage = invented_coinage(seed)
  coinage.design(seed % coinage.coins.size)
}
