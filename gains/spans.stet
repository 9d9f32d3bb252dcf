// A set of numbers, kept as unbroken spans, so its cost goes by its gaps and not by its size.

pub type Spans { spans: List<Span> }
  claim are_in_order(@spans)

// It leaves out its end.
data Span { start: Size, end: Size } where start < end

// The set that has these numbers, and all that these sets have.
pub fn Spans.union(numbers: [Size], sets: [Spans]) -> Spans {
  proved require every number in numbers { number < Size.max_items() }

  claim every number: Size {
    result.has(number) == (numbers.has(number) or any set in sets { set.has(number) })
  }

  var parts = numbers.map(number => Span { start: number, end: number + 1 })
  for at, set in sets {
    invariant every number: Size {
      is_covered(parts, number)
        == (numbers.has(number) or any earlier in sets[..at] { earlier.has(number) })
    }

    parts.extend(set.spans)
  }

  parts.sort_by_int(part => part.start)
  var spans = List<Span>()
  for at, part in parts {
    invariant every number: Size { is_covered(spans, number) == is_covered(parts[..at], number) }
    invariant every span in spans {
      every i in at..parts.size { span.start <= parts[i].start }
    }

    if edit spans.last() is some(last) and part.start <= last.end {
      last.end = max(last.end, part.end)
    } else {
      spans.push(part)
    }
  }

  Spans { spans }
}

// Lists the numbers below `end` that it doesn't have.
pub fn Spans.gaps(self, end: Size) -> List<Size> {
  claim every number: Size { result.has(number) == (number < end and not @has(number)) }

  var gaps = List<Size>(), next: Size = 0
  for at, span in @spans {
    invariant next == if at == 0 { 0 } else { @spans[at - 1].end }
    invariant every number: Size {
      gaps.has(number) == (number < min(next, end) and not @has(number))
    }

    add_range(edit gaps, next, min(span.start, end))
    next = span.end
  }

  add_range(edit gaps, next, end)
  gaps
}

fn add_range(edit numbers: List<Size>, start: Size, end: Size) {
  claim every number: Size {
    numbers.has(number) == ((old numbers).has(number) or start <= number < end)
  }

  for next in start..end { numbers.push(next) }
}

pub spec fn Spans.has(self, number: Int) -> Bool { is_covered(@spans, number) }

spec fn is_covered(spans: [Span], number: Int) -> Bool {
  any span in spans { span.start <= number < span.end }
}

// There's a gap between any two.
spec fn are_in_order(spans: [Span]) -> Bool {
  every j, span in spans {
    every i in 0..j { spans[i].end < span.start }
  }
}
