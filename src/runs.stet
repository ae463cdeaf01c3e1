// Groups consecutive days that have something in common.

// The days `first..end`.
pub data Run { first: Size, end: Size } where first < end

// Splits the days from `first` on wherever the value changes.
pub fn runs<T: Equal + Plain>(values: [T], first: Size) -> List<Run> {
  require first < values.size

  claim result.size > 0 and result[0].first == first and result[result.size - 1].end == values.size
  claim every at in 1..result.size { result[at - 1].end == result[at].first }
  claim every at in 1..result.size { values[result[at - 1].first] != values[result[at].first] }
  claim every run in result { first <= run.first and run.end <= values.size }
  claim every run in result {
    every day in run.first..run.end { values[day] == values[run.first] }
  }

  var found = List<Run>(), start = first
  for day in first + 1..values.size {
    if values[day] == values[start] { continue }
    found.push(Run { first: start, end: day })
    start = day
  }

  found.push(Run { first: start, end: values.size })
  found
}

expect runs([7, 1, 1, 2, 1], 1)
  == [Run { first: 1, end: 3 }, Run { first: 3, end: 4 }, Run { first: 4, end: 5 }]
