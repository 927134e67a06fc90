test "a head's parts don't disturb each other" (bits: u32, number: u32, first: Rules, then: Rules) {
  var heads = Heads()
  position = try heads.position_of(heads.add(first))
  extent = Extent { bits: (u64(bits) << 16) | 128 }
  small = heads.at(position).with_block(extent)
  expect small.rules() == first and small.index() is none
  expect small.with_rules(then).rules() == then and small.with_rules(then).block() == extent
  large = small.with_index(number).with_rules(then)
  expect large.rules() == then and large.index() == Int(number)
}

test "a number is never given out twice, even when a position runs out of generations" {
  var heads = Heads(), numbers = Set<u64>()
  for _ in 0..9000 {
    number = heads.add(:turkish)
    expect not numbers.has(number)
      and heads.position_of(0) == if number == 0 { some(0) } else { none }
    numbers.add(number)
    heads.remove(try heads.position_of(number))
  }

  expect heads.size() == 2
  for number in numbers { expect heads.position_of(number) is none }
}

test "a number with an odd generation doesn't lead to a head that isn't in use" {
  var heads = Heads()
  heads.remove(try heads.position_of(heads.add(:turkish)))
  expect heads.position_of(one_generation) is none
}
