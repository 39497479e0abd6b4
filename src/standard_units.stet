// The units that are there from the start. Saved runs name them, so none may change or be removed.
import math
import ./dimension { Dimension }
import ./fraction
import ./measure { Measure }
import ./syntax { Source }
import ./unit { Unit }

// Each is a name, and how much of which earlier unit it is.
const multiples: List<(Text, F64, Source)> = [
  ("mm", 0.001, "m"),
  ("cm", 0.01, "m"),
  ("km", 1000.0, "m"),
  ("in", 0.0254, "m"),
  ("ft", 0.3048, "m"),
  ("g", 0.001, "kg"),
  ("lb", 0.45359237, "kg"),
  ("ms", 0.001, "s"),
  ("min", 60.0, "s"),
  ("h", 3600.0, "s"),
  ("Hz", 1.0, "1/s"),
  ("N", 1.0, "kg*m/s^2"),
  ("kN", 1000.0, "N"),
  ("lbf", 9.80665, "lb*m/s^2"),
  ("slug", 1.0, "lbf*s^2/ft"),
  ("Pa", 1.0, "N/m^2"),
  ("kPa", 1000.0, "Pa"),
  ("bar", 100_000.0, "Pa"),
  ("atm", 101_325.0, "Pa"),
  ("psi", 1.0, "lbf/in^2"),
  ("J", 1.0, "N*m"),
  ("W", 1.0, "J/s"),
  ("rad", 1.0, "1"),
  ("deg", math.pi / 180.0, "1"),
  ("percent", 0.01, "1"),
]

pub const all = build()

fn base(of: Dimension) -> Unit {
  Unit { measure: Measure { dimension: of, kind: :ordinary }, size: 1.0 }
}

fn scale(size: F64, offset: F64) -> Unit { Unit { measure: measure.temperature, size, offset } }

fn build() -> Map<Text, Unit> {
  var units = Map<Text, Unit>()
  units["m"] = base(Dimension { length: fraction.one })
  units["kg"] = base(Dimension { mass: fraction.one })
  units["s"] = base(Dimension { time: fraction.one })
  units["K"] = scale(1.0, 0.0)
  units["degC"] = scale(1.0, 273.15)
  units["degR"] = scale(5.0 / 9.0, 0.0)
  units["degF"] = scale(5.0 / 9.0, 459.67)
  for (name, factor, source) in multiples {
    multiple = (unit.evaluate(syntax.parse(source), it => units.get(it)).scaled(factor)) catch _ {
      panic("each standard unit is a multiple of earlier ones")
    }

    units[name] = multiple
  }

  units
}
