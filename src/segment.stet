// A straight line between two points, which is what a drawing is made of.
import ./exact { Point }

// `source` is a positive number that rises in the order that segments were drawn. It settles ties
// in the order of cuts, and `input.Format.line_in_file` turns it into a line for a message.
pub data Segment { from: Point, to: Point, source: Size }

// The source of a segment that wasn't drawn, such as a move of the laser. It's never reported.
pub const no_source: Size = 0
