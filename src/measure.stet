// What a quantity measures. That's its dimension, except that a temperature and a temperature
// difference share a dimension and mustn't be mixed up.
import json { Json }
import server/store
import ./dimension { Base, Dimension }
import ./refusal

const degrees = dimension.temperature

pub type Kind = ordinary | temperature | temperature_difference

pub Kind is Json

pub data Measure { dimension: Dimension, kind: Kind }
  where (kind is :ordinary) == (dimension != degrees)

pub const unitless = Measure { dimension: dimension.unitless, kind: :ordinary }
pub const temperature = Measure { dimension: degrees, kind: :temperature }
pub const difference = Measure { dimension: degrees, kind: :temperature_difference }

pub Measure is store.Row

pub Measure is Shown {
  fn text(self) -> Text {
    match @kind {
      :ordinary => "{@dimension}"
      :temperature => "a temperature"
      :temperature_difference => "a temperature difference"
    }
  }
}

// The SI unit for this, as it would be written.
pub fn Measure.si_unit_text(self) -> Text {
  if @kind is :temperature_difference { return "delta_K" }
  dimension.product_text(Base.all.map(base => (Text(base.si_unit), @dimension.exponent(base))))
}

// Fails unless `found` is `needed`. `subject` names what has that measure, such as a unit.
pub fn check_same(found: Measure, needed: Measure, subject: Str) {
  claim succeeds == (found == needed)

  if found == needed { return }
  code: refusal.Code = if found.dimension == needed.dimension {
    :temperature_mixup
  } else {
    :wrong_dimension
  }

  message = "`{subject}` measures {found}, where {needed} is needed."
  fail refusal.new(code, message, refusal.Part { text: subject, start: 0 })
}
