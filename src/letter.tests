fn written(typed: Str) -> Letter {
  var letter = Letter()
  letter.write(typed)
  letter
}

fn Letter.page(self) -> List<Text> { @orders.map(order => order.text()) }

test "a line may hold several orders" {
  letter = written("  Mend the   bOat. Milk the goat; sow beets!")
  expect letter.page() == ["mnd th bot", "mlk th gt", "sw bts"]
  expect letter.vowels_left() == 2
}

test "what was meant leaves no trace" {
  expect written(each("mend the boat", "mind the bat", "mnd th bt")) == written("mend the beet")
}

test "three vowels get through, and a fourth doesn't" {
  var letter = written("mEnd the bOAt")
  expect letter.write("milk the gOat") fails :too_many_vowels(1, 0)
  letter.write("milk the goat")
  expect letter.page() == ["mend th boat", "mlk th gt"]
}

test "a fifth order is refused, with the rest of its line" {
  var letter = written("sow beets, sow beans, sow corn")
  expect letter.write("sow leeks, sow onions") fails :too_many_orders
  expect letter.orders.size == 3
}

test "an order with no reading is refused" {
  expect written(
    each("tickle the goat", "mend", "mend 3 boats", "mend the böat")
  ) fails :unreadable(_)
}

test "striking an order out gives its vowels back" {
  var letter = written("mEnd the bOAt")
  expect letter.strike() == Order("mend th boat")
  expect letter.vowels_left() == 3
  expect letter.strike() is none
}

test "an unreadable order takes its whole line with it, wherever it stands" {
  var letter = written("sOw beets")
  line = each("sell some mUle, milk goat", "milk gOat, sell some mUle", "milk goat, gt, sow corn")
  expect letter.write(line) fails :unreadable(_)
  expect letter == written("sOw beets")
}
