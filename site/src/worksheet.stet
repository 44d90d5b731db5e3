// What the person has entered, and the plan that follows from it.
import ./address
import ./counts { Refusal, read_day }
import ./cycle { Cycle }
import ./day { Count, Day }
import ./entries { Field }
import ./job { Length, round_seconds }
import ./limit
import ./link { Link }
import ./shift
import ./units { Units }

// What the page opened with.
var start = address.read() else address.example

// The last figure that could be read from each field.
pub var current = @start.link.job
pub var current_day = @start.link.day else Day {}
pub var shown_units = @start.link.units

// After a damaged link, nobody has given these figures until they ask for a plan with them.
pub var are_figures_confirmed = address.read() is not none

// A field that has been typed in keeps its text, even if that's half finished.
var typed: Map<Field, Text> = Map.of(@start.refused_fields, field => (field, address.stand_in))
var typed_counts = @start.refused_counts

// The job has every figure that stands typed in a field, unless that figure is refused.
tested claim every field, text in @typed {
  (field.entered(@current, @shown_units, text) else @current) == @current
}

tested claim if @typed_counts is some(text) and read_day(text) is :accepted(found) {
  found == @current_day
}

pub live plan = Cycle(@current)
pub live longest = limit.longest_whole_closure(@current, @shown_units)
pub live shift_draft = shift.draft(@current, @current_day)

pub live refused_fields = Field.all.filter(
  field => @typed.get(field) is some(text) and not field.accepts(@shown_units, text)
)

pub live counts_text = @typed_counts else counts.written(@current_day)
pub live counts_refusal: Refusal? = if read_day(@counts_text) is :refused(why) { why } else { none }

pub live refused_labels: List<Text> = @refused_fields.map(field => field.label)
  + if @counts_refusal is none { [] } else { [counts.label] }

pub live is_anything_refused = not @refused_labels.is_empty()

pub live has_plan = @are_figures_confirmed and not @is_anything_refused

pub live address_contents = address.Contents {
  link: Link {
    job: @current,
    units: @shown_units,
    day: if @current_day.is_empty() { none } else { @current_day },
  },
  refused_fields: @refused_fields,
  refused_counts: if @counts_refusal is none { none } else { @counts_text },
}

pub fn confirm_figures() { @are_figures_confirmed = true }

pub fn text_of(field: Field) -> Text {
  @typed.get(field) else field.written(@current, @shown_units)
}

pub fn enter(field: Field, text: Str) {
  @typed[field] = text
  if field.entered(@current, @shown_units, text) is some(changed) { @current = changed }
}

pub fn enter_counts(text: Str) {
  @typed_counts = text
  if read_day(text) is :accepted(found) { @current_day = found }
}

pub fn set_traffic(count: Count) {
  @current = count.entered(@current)
  @typed.retain((field, _) => field.kind != :volume)
}

pub fn set_length(length: Length) {
  @current.length = length
  _ = @typed.swap_remove(:length)
}

pub fn set_rounding(is_on: Bool) {
  @current.rounding = if is_on { round_seconds } else { none }
}

// The job itself doesn't change, so switching back and forth never alters an answer.
pub fn show_in(chosen: Units) {
  claim @current == old @current

  if chosen == @shown_units { return }
  @typed = Map.of(@refused_fields, field => {
    (field, field.convert_refused(text_of(field), @shown_units, chosen))
  })

  @shown_units = chosen
}
