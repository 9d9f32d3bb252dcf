type Number = Int where 0 <= it <= 11

fn sizes(numbers: [Number]) -> List<Size> { numbers.map(number => Size(number)) }

test "a union lacks just the numbers that all its parts do" (
  numbers: List<Number>,
  lists: List<List<Number>>,
  end: Number,
) {
  union = Spans.union(sizes(numbers), lists.map(list => Spans.union(sizes(list), [])))
  all = sizes(numbers + lists.flat_map(list => list))
  expect union.gaps(end) == List.filled_by(end, i => Size(i)).filter(number => not all.has(number))
}

test "numbers that touch take one span" {
  expect Spans.union([3, 1], [Spans.union([2, 4], [])]).spans == [Span { start: 1, end: 5 }]
}
