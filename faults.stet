// What can be wrong with one value of one vertex.

pub table Fault  | description: Str {
  not_finite     | "isn't finite"
  too_far        | "is too far from the rest of its part for 24 bits at this tolerance"
  zero_length    | "has no length"
  too_precise    | "needs more than 24 bits at this tolerance"
  bad_handedness | "has a handedness that isn't 1 or -1"
  broken_frame   | "is too nearly in line with its normal at these tolerances"
}

pub data BadValue { vertex: Size, fault: Fault }
