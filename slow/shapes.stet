// Runs more of the largest rosters than the gate has time for. README.md says how to.
import /test/support/shapes { check_shapes }

fn main() { check_shapes(List.filled_by(60, seed => seed)) }
