fn weighed(fresh: Weight, dried: Weight) -> Fruit { Fruit { fresh, dried } }

test "a dried weight may equal the fresh one, but not pass it" {
  expect Fruit.of(20, 20.01) is none
  expect Fruit.of(20, 20)?.dry_matter() == 100.0
}

test "a share is rounded down" {
  expect weighed(20, 4.6).dry_matter() == 23.0
  expect weighed(100, 22.99).dry_matter() == 22.9
  expect weighed(5000, 0.01).dry_matter() == 0.0
}

test "a share is unusual if it shows as under 10% or over 40%" {
  expect weighed(100, 9.99).is_unusual() and not weighed(100, 10).is_unusual()
  expect weighed(100, 40.1).is_unusual() and not weighed(100, 40.09).is_unusual()
}

test "a heavy piece counts for no more than a light one" {
  expect average_dry_matter([weighed(100, 30), weighed(10, 2)]) == 25.0
}

test "shares that never end can still average exactly 23%" {
  expect average_dry_matter([weighed(30, 7), weighed(30, 6.8)]) == 23.0
  expect average_dry_matter([weighed(30, 7), weighed(30, 6.79)]) == 22.9
}

test "the lowest share isn't that of the lightest piece" {
  expect lowest_dry_matter([weighed(10, 2.5), weighed(50, 10), weighed(20, 4.4)]) == 20.0
}

test "the average agrees with floating point" (first: Fruit, others: List<Fruit>) {
  fruits = [first] + others
  total = fruits.sum(fruit => 100.0 * F64(fruit.dried) / F64(fruit.fresh))
  rounded_off = total / F64(fruits.size) - F64(average_dry_matter(fruits))
  expect -0.000001 < rounded_off < 0.100001
}
