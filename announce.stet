// Finds the best random policy to commit to in public, when others will see the odds and respond in
// their own interest.

pub module

import ./src/fraction

pub type Fraction = fraction.Fraction
