// Runs three of the largest rosters, drawn at random, through the built server. slow/shapes.stet
// draws more of them.
import ./support/shapes { check_shapes }

fn main() { check_shapes([0, 1, 2]) }
