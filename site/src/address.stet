// Keeps what's entered in the page's address, so that it outlasts a reload and can be sent.
// Its part "job" is a Link, "check" names the refused fields, and "counts" is a refused paste.
import router
import ./counts { read_day }
import ./entries { Field }
import ./job { Job, foot }
import ./link { Link }

// What comes back in place of a refused text that isn't kept. No field accepts it.
pub const stand_in = "?"

// This is twice what a day's lines take, and is short enough for any server.
const most_refused_bytes = 1000

// Browsers limit how often an address may change, so it waits for a pause in the typing.
const settling_time = 300ms

// The link has some earlier figure for whatever is refused, which mustn't come back as a plan. A
// refused field is only named, since its text could be of any length.
pub data Contents { link: Link, refused_fields: List<Field> = [], refused_counts: Text? = none }

// This is the job of an address that has none.
pub const example = Contents { link: Link { job: Job { junction_a: 1000 * foot }, units: :us } }

// It's none if the address is damaged, and then no part of it is used.
pub fn read() -> Contents? {
  link = if router.query("job") is some(text) { try Link.read(text) } else { example.link }
  (names, paste) = (router.query("check") else "", router.query("counts") else "")
  Contents {
    link,
    refused_fields: Field.all.filter(field => names.split(',').list().has(field.name)),
    refused_counts: if read_day(paste) is :refused(_) { paste } else { none },
  }
}

pub fn write(contents: Contents) {
  kept = Contents { ..contents, refused_counts: contents.refused_counts.map(kept_paste) }
  if read() == kept { return }

  if kept.refused_fields.is_empty() and kept.refused_counts is none {
    router.replace("?job={kept.link.text()}")
  } else {
    names = kept.refused_fields.map(field => field.name).join(",")
    router.replace("?check={names}&counts={kept.refused_counts else ""}&job={kept.link.text()}")
  }
}

// One bad line shouldn't cost someone the rest of their day, so a refused paste is kept if it fits.
fn kept_paste(text: Str) -> Text {
  if text.size <= most_refused_bytes { text } else { stand_in }
}

// This draws nothing. The address follows `contents` for as long as it's on the page.
pub view KeepCurrent(contents: Contents) {
  // Back can return to an address that was written before the latest changes.
  task follow {
    restart on contents, router.url

    await sleep(settling_time)
    write(contents)
  }
}
