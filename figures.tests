test "figures for the same category are added together" {
  sales = Figures.of("2020", [("tea", 5), ("coffee", 7), ("tea", -2)])
  expect sales.get("tea") == Figure { category: "tea", value: Fraction(3) }
  expect sales.get("milk") is none
  expect sales.total() == Fraction(10)
}

test "one estimated part makes a figure an estimate" {
  var sales = Figures.of("2020", [("tea", 5), ("coffee", 7)])
  sales.add("tea", Fraction(1, 2), is_estimated: true)
  sales.add("tea", Fraction(1))
  expect "{sales}" == "coffee: 7\ntea: 13/2 (estimated)"
}

test "a lookup shows the mark, and needs the exact name" {
  var sales = Figures.of("2020", [("1", 5), ("a", 1)])
  sales.add("01", Fraction(0), is_estimated: true)
  expect sales.get("01") == Figure { category: "01", value: Fraction(0), is_estimated: true }
  expect sales.get("1") == Figure { category: "1", value: Fraction(5), is_estimated: false }
  expect sales.get(each("1 ", "A", "")) is none
}

test "an estimate isn't equal to an exact figure" {
  var guessed = Figures("2020")
  guessed.add("tea", Fraction(5), is_estimated: true)
  expect guessed != Figures.of("2020", [("tea", 5)])
}

test "one partial part makes a figure partial, whether or not it's an estimate" {
  var sales = Figures.of("2020", [("tea", 5), ("coffee", 7), ("milk", 2)])
  sales.add("tea", Fraction(1), is_partial: true)
  sales.add("tea", Fraction(1))
  sales.add("milk", Fraction(0), is_estimated: true)
  sales.add("milk", Fraction(0), is_partial: true)
  expect "{sales}" == "coffee: 7\nmilk: 2 (estimated, partial)\ntea: 7 (partial)"
  expect sales.get("tea") == Figure { category: "tea", value: Fraction(7), is_partial: true }
}

test "a partial figure isn't equal to a whole one" {
  var some_of_it = Figures("2020")
  some_of_it.add("tea", Fraction(5), is_partial: true)
  all_of_it = Figures.of("2020", [("tea", 5)])
  expect some_of_it != all_of_it
  expect some_of_it.get("tea") != all_of_it.get("tea")
}

test "equal figures may be in any order, but not in another scheme" {
  sales = Figures.of("2020", [("tea", 5), ("coffee", 7)])
  expect sales == Figures.of("2020", [("coffee", 7), ("tea", 5)])
  expect sales != Figures.of("2021", [("tea", 5), ("coffee", 7)])
}

expect Figures("2020").total() == Fraction(0)
