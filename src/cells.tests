fn measured(value: Flow) -> Marked<Flow> { Marked { value, is_estimate: false } }

test "a flow has all its digits, and a mark if it's an estimate" {
  expect flow(measured(1234.5)) == "1,234.500  "
  expect flow(Marked { value: 0, is_estimate: true }) == "0.000 e"
}

test "a volume is rounded to a cubic metre, however large it is" {
  expect volume(Marked { value: 1_499_999_999, is_estimate: false }) == "1  "
  expect volume(Marked { value: 1_500_000_000, is_estimate: true }) == "2 e"
  expect volume(Marked {
    value: i128(30_000_000_000_000) * 1_000_000_000_000_000,
    is_estimate: true,
  }) == "30,000,000,000,000,000,000 e"
}

test "a change is a share of the old figure, and keeps its sign however small it is" {
  expect flow_change(measured(80), measured(100)) == "+25.0%  "
  expect flow_change(measured(100), measured(99.999)) == "-0.0%  "
  expect flow_change(measured(0), measured(0)) == "0.0%  "
  expect flow_change(measured(0), Marked { value: 1, is_estimate: true }) == "from 0 e"
}

expect [movement(3, 1), movement(1, 2), movement(2, 2)] == ["up 2", "down 1", ""]
