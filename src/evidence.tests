type SmallLook = Int where 1 <= it <= 3

test "count_between counts the looks in a range" (
  looks: List<SmallLook>,
  first: SmallLook,
  last: SmallLook,
) {
  sorted = looks.map(look => Int(look)).sorted()
  expect count_between(sorted, first, last) == looks.count(look => first <= look <= last)
}
