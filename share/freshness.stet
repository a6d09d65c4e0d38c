// Old answers may no longer describe their station, so an audit has a time limit.

pub const too_old = "These answers are over two hours old. Please check the station again."

// Both times are by the server's clock.
pub fn is_too_old(begun_at: Moment, now: Moment) -> Bool { now - begun_at > 2h }
