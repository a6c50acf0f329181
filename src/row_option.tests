const links: List<Text> = ["fiber", "lte", "vlan=7"]

fn lengths(values: Str) -> List<RowLength> { read("--fall", values.words().map(w => "{w}"), links) }

test lengths {
  ""                  => [1, 1, 1]
  "100"               => [100, 100, 100]
  "2 3"               => [3, 3, 3]
  "lte=5"             => [1, 5, 1]
  "lte=5 3"           => [3, 5, 3]
  "3 lte=1"           => [3, 1, 3]
  "lte=2 3 lte=4 5"   => [5, 4, 5]
  "vlan=7=2 fiber=30" => [30, 1, 2]
}

test "a bad number is refused, even if a later one would replace it" {
  number = each("0", "101", "-1", "+3", "2.5", "1e1", "x", "99999999999999999999")
  values = each("{number}", "lte={number}", "{number} 3", "lte={number} lte=3", "lte=", "lte")
  expect lengths(values) fails Refusal { problem: :bad_number, .. }
}

test "a link that isn't listed is refused" {
  expect lengths(each("dsl=5", "=5", "LTE=5", "vlan=7", "lte=5=5")) fails Refusal {
    problem: :unlisted_link,
    ..,
  }
}
