import ./column
import ./refusals { outcome }
import ./samples { Scale }
import ./syntax { Source }

fn window_of(expression: Source, declared: Source, target: F64, width: Width) -> Window {
  checked = column.check(samples.aerodynamics(), expression, declared)
  around(checked, given_target(checked, target), width)
}

fn Window.distance_of(self, field: Str, value: F64, entered_in: Source) -> F64? {
  @distance(samples.run_with(samples.aerodynamics(), [(field, value, entered_in)]))
}

test "on a temperature scale, `within` is a difference in that scale's degrees" {
  (scale, target, within) = each(("degF", 68.0, 9.0), ("degRe", 16.0, 4.0), ("K", 293.15, 5.0))
  made = window_of("air", scale, target, :within(within))
  expect made.shown() == (target, within)
  expect made.distance_of("air", 21.0, "degC") == 0.2
  expect made.distance_of("air", each(59.0, 77.0), "degF") == 1.0
  expect made.distance_of("wall", 20.0, "degC") is none
}

test "a tolerance is a share of the target's size, and a temperature counts from absolute zero" {
  expect window_of("air", "degC", 0.0, :tolerance(0.02)).shown() == (0.0, 5.463)
  expect window_of("air", "degF", 68.0, :tolerance(0.02)).shown() == (68.0, 10.5534)
  expect window_of("rise", "delta_degF", -5.0, :tolerance(0.1)).shown() == (-5.0, 0.5)
  for (field, declared, target) in [("chord", "m", 0.0), ("air", "degF", -459.67)] {
    expect outcome(() => _ = window_of(field, declared, target, :tolerance(0.1))) == "zero_target"
  }
}

test "a distance is rounded to nine places" {
  made = window_of("chord", "m", 0.0, :within(3.0))
  expect made.distance_of("chord", -1.0, "m") == 0.333333333
  expect made.distance_of("chord", 3.000000001, "m") == 1.0
  expect made.distance_of("chord", 3.000000002, "m") == 1.000000001
}

test "a target or a window that a float can't hold is refused" {
  (declared, target, width) = each(
    ("km", 1e308, Width.within(1.0)),
    ("km", 1.0, Width.within(1e308)),
    ("mm", 1.0, Width.within(1e-307)),
    ("m", 1e300, Width.tolerance(1e10)),
    ("mm", 1e300, Width.tolerance(1e10)),
    ("m", 1e-300, Width.tolerance(1e-10)),
  )
  expect outcome(() => _ = window_of("chord", declared, target, width).shown()) == "out_of_range"
}

test "a run that's further from the target than a float can hold is outside" {
  made = window_of("chord", "m", -1e308, :within(1.7e308))
  expect made.distance_of("chord", 1e308, "m") == 1.176470588
  expect window_of("chord", "m", 0.0, :within(1e-300)).distance_of("chord", 1e300, "m")
    == F64.infinity()
}

const billion = 1_000_000_000

const scales: List<(Text, List<Scale>)> = [
  ("air", samples.temperature_scales),
  ("pressure", samples.pressure_scales),
  ("gust", samples.speed_scales),
]

type Middle = Int where 2_000 <= it <= 1_000_000_000_000
type Narrow = Int where 1 <= it <= 1_000

fn expect_exact_edges(middle: Middle, within: Narrow) {
  sample = samples.aerodynamics()
  for (field, units) in scales {
    for asked in units {
      checked = column.check(sample, field, asked.name)
      target = given_target(checked, asked.value(middle, billion))
      made = around(checked, target, :within(F64(within * asked.size) / 1e9))
      for entered in units {
        for gap in [-within - 1, -within, 0, within, within + 1] {
          run = samples.run_with(sample, [
            (field, entered.value(middle + gap, billion), entered.name),
          ])
          distance = made.distance(run) else panic("it has the field")
          expect (distance == 0.0, distance == 1.0, distance > 1.0)
            == (gap == 0, gap.abs() == within, gap.abs() > within)
        }
      }
    }
  }
}

test "a narrow window's middle and edges are exact, whatever the units" (
  middle: Middle,
  within: Narrow,
) {
  expect_exact_edges(middle, within)
}

test "the narrowest windows have an exact middle and edges, at room temperature and when it's very cold" {
  expect_exact_edges(each(58_630_000_001, 840_000_007, 999_999_999_999), each(1, 7, 1_000))
}
