import random
import ./helpers { order_of }
import ./model

fn written(typed: Str) -> Letter {
  var letter = Letter()
  letter.write(typed)
  letter
}

fn Letter.page(self) -> List<Text> { @orders.map(order => order.text()) }

test "a line may hold several orders" {
  letter = written("  Mend the   bOat. Milk the goat; sow beets!")
  expect letter.page() == ["mnd th bot", "mlk th gt", "sw bts"]
  expect letter.vowels_left() == 2
}

test "what was meant leaves no trace" {
  expect written(each("mend the boat", "mind the bat", "mnd th bt")) == written("mend the beet")
}

test "three vowels get through, and a fourth doesn't" {
  var letter = written("mEnd the bOAt")
  expect letter.write("milk the gOat") fails :too_many_vowels(Shortage {
    needed: 1,
    left: 0,
    replaced: none,
  })

  letter.write("milk the goat")
  expect letter.page() == ["mend th boat", "mlk th gt"]
}

test "a fifth order is refused, with the rest of its line" {
  var letter = written("sow beets, sow beans, sow corn")
  expect letter.write("sow leeks, sow onions") fails :too_many_orders
  expect letter.orders.size == 3
}

test "an order with no reading is refused" {
  expect written(
    each("tickle the goat", "mend", "mend 3 boats", "mend the böat")
  ) fails :unreadable(_)
}

test "striking an order out gives its vowels back" {
  var letter = written("mEnd the bOAt")
  expect letter.strike() == order_of("mend th boat")
  expect letter.vowels_left() == 3
  expect letter.strike() is none
}

test "an unreadable order takes its whole line with it, wherever it stands" {
  var letter = written("sOw beets")
  line = each(
    "sell some mUle, milk goat",
    "milk gOat, sell some mUle",
    "milk goat; gt, sow corn",
    "milk goat, zbr, sow corn",
  )
  expect letter.write(line) fails :unreadable(_)
  expect letter == written("sOw beets")
}

test "one line can fill a letter with four orders and three vowels" {
  expect written("sOw beets,sow bEans;sow cOrn!sow leeks").page()
    == ["sow bts", "sw bens", "sw corn", "sw lks"]
}

test "a stretch with nothing to see in it isn't an order" {
  expect written("milk goat,{each("", " a ", "\u{a0}", "\u{200b} ")}, sow corn").page()
    == ["mlk gt", "sw crn"]
}

test "bytes that aren't text are refused, even where a stop cuts a character in two" {
  var letter = Letter()
  expect letter.write(concat(["milk goat,", [0xc2], ",", [0xa0]])) fails :unreadable(_)
}

test "a part of one word, or a small word and another, joins the order before it" {
  expect written("sow beets,beans ,, the corn, read mail, sOme bills").page()
    == ["sw bts, bns, th crn", "rd ml, som blls"]
  expect written("milk goat, gt, sow corn").page() == ["mlk gt, gt", "sw crn"]
}

test "a part begins at each and, which it keeps" {
  expect written("mend the gate and sow beets,beans, and corn. And milk the goat end a pig").page()
    == ["mnd th gt", "nd sw bts, bns, nd crn", "and mlk th gt nd pg"]
}

test "a verb needs a thing in its own part" {
  expect written(each("sow and beets", "sow, beets", "and, sow beets")) fails :unreadable(_)
}

test "the capital A of an and costs a vowel" {
  expect written("sow beets And beans").vowels_left() == 2
  expect written("sOw bEEts And beans") fails :too_many_vowels(Shortage {
    needed: 4,
    left: 3,
    replaced: none,
  })
}

test "a blank part before an and is dropped, and its comma is kept" {
  expect written("sow beets,{each("", " a ", "\u{a0} ", ", \u{200b} ")}and beans").page()
    == ["sw bts, nd bns"]
}

test "a list doesn't run past a full stop, or on to the next line" {
  expect written("sow beets{each(".", ";", "!", ",.", ".,")} beans") fails :unreadable(_)
  var letter = written("sow beets,")
  expect letter.write(", beans") fails :unreadable(_)
}

test "a letter names six things, and a list is struck out whole" {
  var letter = written("sow beets, beans, corn, leeks, onions")
  expect letter.orders_left() == 1
  expect letter.write("mend the gate, the nets") fails :too_many_things
  letter.write("mend the gate")
  expect letter.orders_left() == 0
  _ = letter.strike()
  _ = letter.strike()
  expect letter == Letter()
}

test "an order is rewritten in its place, as one order, several or none" {
  (line, in_its_place) = each(
    ("sOw corn", "sow crn|"),
    ("sow corn and leeks. And shoo moles", "sw crn nd lks|and sh mls|"),
    ("", ""),
    (" a , .", ""),
  )

  var letter = written("mEnd the gate, sow beets, beans, milk the goat")
  letter.rewrite(1, line)
  expect letter.page().join("|") == "mend th gt|{in_its_place}mlk th gt"
}

test "the old order's place, things and vowels are free for the new one, and no others are" {
  full = written("mEnd the gate, sOw bEets, beans, corn, milk the goat, feed the pig")
  var letter = copy full
  expect letter.rewrite(1, "sow corn, sow leeks") fails :too_many_orders
  expect letter.rewrite(1, "sow corn, leeks, onions, beets") fails :too_many_things
  expect letter.rewrite(1, "sOw cOrn, lEeks") fails :too_many_vowels(Shortage {
    needed: 3,
    left: 0,
    replaced: some(OldOrder { at: 1, vowels: 2 }),
  })

  expect letter == full

  letter.rewrite(1, "sow cOrn, lEeks, onions")
  expect letter.page() == ["mend th gt", "sw corn, leks, nns", "mlk th gt", "fd th pg"]
}

test "a rewritten order never joins the one above it" {
  var letter = written("sow beets, milk the goat")
  expect letter.rewrite(1, each("beans", ", beans", "and the beans")) fails :unreadable(_)
  expect letter == written("sow beets, milk the goat")
}

test "a letter takes and refuses the same lines as the model" (seed: Int) {
  var letter = Letter(), page = List<Text>(), rng = random.new(seed)
  for _ in 0..12 {
    line = model.draw_line(edit rng)
    longer = page + model.orders_on(line)
    if rng.below(3) == 0 {
      expect letter.strike().map(order => order.text()) == page.pop()
    } else if model.is_good_letter(longer) {
      letter.write(line)
      page = longer
    } else {
      expect letter.write(line) fails _
    }

    expect letter.page() == page
    expect letter.vowels_left() == 3 - model.count_vowels(page.join(" "))
    expect letter.orders_left() == min(4 - page.size, 6 - model.count_things(page))
  }
}
