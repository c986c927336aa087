// Sets of whole numbers, as ranges.

pub data Range { first: Int, last: Int }

pub fn ranges(values: [Int]) -> List<Range> {
  claim every n: Int {
    values.has(n) == result.any(range => range.first <= n <= range.last)
  }

  var found = List<Range>()
  for value in values {
    invariant every range in found { range.first <= range.last }

    if edit found.last() is some(range) and range.last + 1 == value {
      range.last = value
    } else {
      found.push(Range { first: value, last: value })
    }
  }

  found
}
