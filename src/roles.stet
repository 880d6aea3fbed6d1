// A member's role. Each may do all that the lower ones may. Someone who's waiting to be admitted
// has the lowest, and a row in `State.waiting`.
pub const architect = 0
pub const acoustician = 1
pub const admin = 2
