// Weighted mappings from one classification to another.

pub module

import ./figures
import ./fraction

pub type Fraction = fraction.Fraction
pub type Figures = figures.Figures
pub type Figure = figures.Figure
pub type Unmapped = figures.Unmapped
