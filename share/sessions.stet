// A session ends after this long without use, since a tablet that's put down may show answers.
pub const max_idle = 15m
