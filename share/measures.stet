// What the toolroom measures. A form shows the message that follows each `where`.

// Millimeters, exact to the micrometer. `units` counts micrometers.
pub type Mm = Decimal(3)

pub type Thickness = Mm where 0 < it <= 1_000, "Enter a thickness from 0.001 to 1000 mm."

pub type Grind = Mm where 0 < it <= 1_000, "Enter the metal that was ground off, such as 0.25."

// The same words, for the form that makes its own Grind. A `where` can't take them from a constant,
// so src/thicknesses.tests checks that the two agree.
pub const not_a_grind = "Enter the metal that was ground off, such as 0.25."

// A cutter that was damaged before it finished a gear is handed in with 0.
pub type Gears = Int
  where 0 <= it <= 1_000_000, "Enter a whole number of gears, from 0 to 1,000,000."
