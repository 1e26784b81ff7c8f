// Combines weighted exam parts into a rating, exactly.

pub module

must be proved
must not panic

import ./exact
import ./parts
import ./problem
import ./rounding

pub type Millionths = exact.Millionths
pub type Points = exact.Points
pub type ExactPoints = exact.ExactPoints
pub type Weight = parts.Weight
pub type Part = parts.Part
pub type Places = rounding.Places
pub type Rounding = rounding.Rounding
pub type Problem = problem.Problem

// Reads a number such as "87.25". Returns none if it isn't a number, is negative or too large, or
// would have to be rounded to fit in six places.
pub fn read_points(text: Str) -> Points? { Points.of(try Millionths.read(text)) }
