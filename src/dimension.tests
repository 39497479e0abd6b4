const length = Dimension { length: fraction.one }
const time = Dimension { time: fraction.one }

test "three cube roots make a whole" {
  root = length.to_the(fraction.ratio(1, 3) else panic("it fits")) else panic("it fits")
  expect "{root}" == "length^(1/3)" and root.to_json().length == "1/3"
  expect root.times(root)?.times(root) == length
}

test "a dimension is written as a product" {
  speed = length.over(time) else panic("it fits")
  expect "{speed}" == "length/time" and "{unitless}" == "a pure number"
  expect speed.over(time)?.over(temperature).map(it => "{it}") == "length/(time^2*temperature)"
  expect unitless.over(time).map(it => "{it}") == "1/time"
  expect speed.over(speed) == unitless
}
