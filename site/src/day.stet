// A day of hourly counts.
import json { Json }
import ./job { Volume }

// The vehicles that come from each end in an hour.
pub data Count { a: Volume, b: Volume }

// An hour's count is at its own place, if it has one.
pub data Day { counts: [Count?; 24] = [none; 24] }
pub Day is Json

pub fn Day.is_empty(self) -> Bool { @counts.all(count => count is none) }
