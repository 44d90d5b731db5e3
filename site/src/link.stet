// A job as it's kept in the page's address.
import json { Json }
import ./day { Day }
import ./job { Job }
import ./units { Units }

// A none isn't written, so a link from before there were days or limits is still exact.
pub data Link { job: Job, units: Units, day: Day? = none }
Link is Json

pub fn Link.text(self) -> Text {
  // Whoever opens a link gets the very same job.
  claim Link.read(result) == self

  json.encode(self)
}

pub fn Link.read(text: Str) -> Link? {
  // The text spells out the whole job, so no figure is made up or dropped.
  claim if result is some(found) { json.encode(found) == text }

  decoded = try json.try_decode<Link>(text)
  if json.encode(decoded) == text { decoded } else { none }
}
