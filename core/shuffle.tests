type SmallIndex = Int where 0 <= it < 8
type Step = flip(SmallIndex) | grow

fn row_of(size: Count) -> Shuffle {
  var shuffle = Shuffle.new()
  shuffle.grow_to(size)
  shuffle
}

test "a shuffle agrees with a list of flags, and stores few pairs" (steps: List<Step>) {
  var shuffle = row_of(4), is_dealt = List.filled(4, false)
  for step in steps {
    match step {
      :grow => {
        is_dealt.push(false)
        shuffle.grow_to(is_dealt.size)
      }
      :flip(choice) => {
        index = choice % is_dealt.size
        if is_dealt[index] { shuffle.put_back(index) } else { shuffle.deal(index) }
        is_dealt[index] = not is_dealt[index]
      }
    }

    available = List.filled_by(is_dealt.size, index => index).filter(index => not is_dealt[index])
    expect shuffle.remaining() == available.size
    by_rank = List.filled_by(available.size, rank => Int(shuffle.available_at(rank)))
    expect by_rank.sorted() == available
    expect shuffle.partners.size <= 2 * min(shuffle.dealt, shuffle.remaining())
  }
}

test "the choices of ranks give each order of four indexes once" {
  var orders = Set<List<Count>>()
  for choices in 0..24 {
    var shuffle = row_of(4), order = List<Count>()
    for rank in [choices % 4, choices / 4 % 3, choices / 12, 0] {
      index = shuffle.available_at(rank)
      shuffle.deal(index)
      order.push(index)
    }

    expect order.sorted() == [0, 1, 2, 3]
    orders.add(order)
  }

  expect orders.size == 24
}

test "the longest row stores only what's out of place" {
  var shuffle = row_of(i128.max_value())
  last = i128.max_value() - 1
  shuffle.deal(last)
  expect shuffle.is_dealt(last) and not shuffle.is_dealt(0)
  expect shuffle.partners.size == 2

  shuffle.put_back(last)
  expect shuffle.partners.is_empty()
}
