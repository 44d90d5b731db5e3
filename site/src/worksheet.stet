// What the person has entered, and the plan that follows from it.
import router
import ./counts { Refusal, read_day }
import ./cycle { Cycle }
import ./day { Count, Day }
import ./entries { Field }
import ./job { Job, Length, foot, round_seconds }
import ./limit
import ./link { Link }
import ./shift
import ./units { Units }

const example = Link { job: Job { junction_a: 1000 * foot }, units: :us }

// The last figure that could be read from each field.
pub var current = linked().job
pub var current_day = linked().day else Day {}
pub var shown_units = linked().units

// After a damaged link, nobody has given these figures until they ask for a plan with them.
pub var is_link_damaged = is_address_damaged()

// A field that has been typed in keeps its text, even if that's half finished. The address only
// says which fields were refused, since their text could be of any length.
var typed: Map<Field, Text> = Map.of(linked_mistakes(), field => (field, "?"))
var typed_counts: Text? = linked_refused_counts()

// The job has every figure that stands typed in a field, unless that figure is refused.
tested claim every field, text in @typed {
  (field.entered(@current, @shown_units, text) else @current) == @current
}

tested claim if @typed_counts is some(text) and read_day(text) is :accepted(found) {
  found == @current_day
}

pub live plan = Cycle(@current)
pub live longest = limit.longest_whole_closure(@current, @shown_units)
pub live shift_draft = shift.draft(@current, @current_day)

pub live mistakes = Field.all.filter(
  field => @typed.get(field) is some(text) and not field.accepts(@shown_units, text)
)

pub live counts_text = @typed_counts else counts.written(@current_day)
pub live counts_refusal: Refusal? = if read_day(@counts_text) is :refused(why) { why } else { none }

pub live refused_labels: List<Text> = @mistakes.map(field => field.label)
  + if @counts_refusal is none { [] } else { [counts.label] }

pub live has_mistakes = not @refused_labels.is_empty()

pub live has_plan = not @is_link_damaged and not @has_mistakes

pub fn is_address_damaged() -> Bool {
  router.query("job") is some(text) and Link.read(text) is none
}

// What the page's address stands for. A damaged one gives the example, with nothing refused.
pub fn linked() -> Link {
  Link.read(router.query("job") else return example) else example
}

pub fn linked_mistakes() -> List<Field> {
  if is_address_damaged() { return [] }
  names = router.query("check") else return []
  Field.all.filter(field => names.split(',').list().has(field.name))
}

pub fn linked_refused_counts() -> Text? {
  if is_address_damaged() { return none }
  text = try router.query("counts")
  if read_day(text) is :refused(_) { text } else { none }
}

pub fn accept_figures() { @is_link_damaged = false }

pub fn text_of(field: Field) -> Text {
  @typed.get(field) else field.written(@current, @shown_units)
}

pub fn enter(field: Field, text: Str) {
  @typed[field] = text
  if field.entered(@current, @shown_units, text) is some(changed) { @current = changed }
}

pub fn enter_counts(text: Str) {
  @typed_counts = text
  if read_day(text) is :accepted(found) { @current_day = found }
}

pub fn set_traffic(count: Count) {
  @current = count.entered(@current)
  @typed.retain((field, _) => field.kind != :volume)
}

pub fn set_length(length: Length) {
  @current.length = length
  _ = @typed.swap_remove(:length)
}

pub fn set_rounding(is_on: Bool) {
  @current.rounding = if is_on { round_seconds } else { none }
}

// The job itself doesn't change, so switching back and forth never alters an answer.
pub fn show_in(chosen: Units) {
  claim @current == old @current

  if chosen == @shown_units { return }
  @typed = Map.of(@mistakes, field => {
    (field, field.convert_refused(text_of(field), @shown_units, chosen))
  })

  @shown_units = chosen
}
