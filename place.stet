// Where an amount can be.

pub type Place =
  | category(Text)                          // A category of the current scheme.
  | unmapped(scheme: Text, category: Text)  // Left behind in an earlier scheme.
  | rounding                                // What a rounded total differs by from the exact one.
