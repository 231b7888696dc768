// Weighted mappings from one classification to another.

pub module

import ./fraction

pub type Fraction = fraction.Fraction
