// What a panel is made of.

import ./springs { Elasticity }

pub data Glass {
  // In millimetres.
  thickness: F64,
  // In MPa.
  youngs_modulus: F64,
  // From 0 to 0.33, since the springs can't give more.
  poissons_ratio: F64,
  // The Weibull scale of the bonds' strengths, in MPa: 63% of bonds are weaker than this.
  strength: F64,
  // At least 1. A larger one gives less scatter, and infinity gives none.
  weibull_modulus: F64,
  // Chooses each bond's scatter and each finish's flaws. Panels that differ only in holes, flaws or
  // stress get the same.
  seed: Int,
  // In MPa √m, or 0 for none. With one, `strength` is that of sound glass, and a bond beside a
  // crack has its tip strength if that's lower.
  toughness: F64 = 0.0,
}

// A crack's stress intensity, over the stress of the bond at its tip and the root of the spacing.
const tip_intensity = 1.44

pub fn Glass.elasticity(self) -> Elasticity {
  Elasticity { youngs_modulus: @youngs_modulus, poissons_ratio: @poissons_ratio }
}

// Returns the stress at which a crack runs, if its stress intensity is `shape` times that stress
// and the root of this length in millimetres.
pub fn Glass.critical_stress(self, shape: F64, length: F64) -> F64 {
  @toughness * F64(1000).sqrt() / (shape * length.sqrt())
}

// Before scatter. With no toughness, a bond is as strong at a tip as anywhere.
pub fn Glass.tip_strength(self, spacing: F64) -> F64 {
  if @toughness == 0.0 { @strength } else { @critical_stress(tip_intensity, spacing) }
}
