pub fn find_group(values: [Int], own: Int, cuts: [Cut], promised: Int) -> List<Int> {
  divide(values, cuts, promised).first_where(group => group.has(own)) else panic("she's in one")
}

fn only(value: Int) -> Cut { Cut { low: value, high: value } }

test "a value that enough people share is its own group" {
  expect find_group([1, 1, 1, 2, 2, 2], 1, [only(1), only(2)], 3) == [1, 1, 1]
  expect find_group([1, 1, 1, 2, 2, 2], 2, [only(1), only(2)], 3) == [2, 2, 2]
}

test "a common value is widened too, if a rare one would be left alone" {
  values: List<Int> = [1, 1, 1, 1, 2]
  expect find_group(values, each(1, 2), [only(1), only(2)], 3) == values
}

test "rare values hide one another" {
  values: List<Int> = [1, 2, 2, 2, 3, 3]
  cuts = [only(1), only(2), only(3)]
  expect find_group(values, 2, cuts, 3) == [2, 2, 2]
  expect find_group(values, each(1, 3), cuts, 3) == [1, 3, 3]
}

test "a cut that's backward or has nobody in it changes nothing" {
  values: List<Int> = [1, 1, 5, 5]
  expect find_group(values, 1, [Cut { low: 6, high: 0 }, only(3)], 2) == values
}

type Value = Int where 0 <= it <= 7

test "any answer is given to at least the promised number" (
  people: List<Value>,
  ends: List<(Value, Value)>,
) {
  values = people.map(value => Int(value)).sorted()
  cuts = ends.map(((low, high)) => Cut { low, high })
  promised = min(3, max(values.size, 1))
  answers = values.map(own => find_group(values, own, cuts, promised))
  for answer in answers { expect answers.count(each => each == answer) >= promised }
}
