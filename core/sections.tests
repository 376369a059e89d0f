test "three lists are split as they were joined" (
  first: List<u8>,
  second: List<u8>,
  third: List<u8>,
) {
  [a, b, c] = [first, second, third].map(items => items.map(item => Int(item))) else return
  all = join(a, b, c, -1)
  expect split(all, -1) is some(parts) and parts.0 == a and parts.1 == b and parts.2 == c
}

expect join([1, 2], [], [], 0) == [1, 2]
expect split([1, 0, 2], 0) is none
