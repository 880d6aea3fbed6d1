// A member's role. Each may do all that the lower ones may. Someone who's waiting to be admitted
// has the lowest, and a row in `State.waiting`.
pub const architect = 0
pub const acoustician = 1
pub const admin = 2

pub type Status = waiting | architect | acoustician | admin

pub fn status(role: Int, is_waiting: Bool) -> Status {
  if role >= admin { return :admin }
  if role >= acoustician { return :acoustician }
  if is_waiting { :waiting } else { :architect }
}
