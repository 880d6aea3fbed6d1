// A member's role. Each may do all that the lower ones may.
pub const architect = 0
pub const acoustician = 1
pub const admin = 2
