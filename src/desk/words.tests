// The command `words`.
import random
import ../desk { Desk }
import ../model
import ../reference

test "a word is looked up as it would reach the page" {
  expect Desk(1).answer("words goat").contains("gate")
  expect Desk(1).answer("Words gOat") == "\"got\" could be:\n  goat  spring  beast"
}

test "each word asked about gets its look-alikes, or is said to have none" {
  expect Desk(7).answer("words a boat; zebra") == """
    "bt" could be:
      bait  spring     goods
      bat   no season  pest
      beet  autumn     crop
      boat  summer     gear
      boot  winter     gear
    Hobb knows no verb or thing like "zbr".
    """
}

test "the verbs for seasonal work are looked up with their seasons" {
  expect Desk(7).answer("words sow weed shear reap") == """
    "sw" could be:
      saw  autumn  verb, makes sense with: building
      sew  winter  verb, makes sense with: gear
      sow  spring  verb, makes sense with: crop
    "wd" could be:
      wed   spring  verb, makes sense with: person
      weed  summer  verb, makes sense with: crop
    "shr" could be:
      share  winter  verb, makes sense with: crop, goods
      shear  summer  verb, makes sense with: beast
    "rp" could be:
      reap  autumn  verb, makes sense with: crop
      rope  spring  verb, makes sense with: beast, gear
    """
}

test "a stop or an \"a\" doesn't keep a word from being looked up" {
  expect Desk(1).answer(each("words goat, beet", "words a goat; a beet."))
    == Desk(1).answer("words goat beet")
}

test "an and is looked up like any other word" {
  expect Desk(1).answer("words goat and beet")
    == ["gt", "nd", "bt"].map(marks => reference.look_up(marks)).join("\n")
}

test "words alone lists all his words, with the look-alikes together" {
  expect Desk(7).answer("words") == """
      Verbs: buy/obey, feed, grate/greet, mend/mind, milk, paint/punt,
        raid/read/ride, reap/rope, saw/sew/sow, sell, share/shear, shoe/shoo,
        wed/weed.
      Things, most of which have plurals too: ball/bell/bill/bull,
        bean/bone/bun, barn/baron/bran, bait/bat/beet/boat/boot,
        acorn/corn/crane/crone, cart/curate, cat/coat, dock/duck, gate/goat,
        hare/heir, hearse/horse, elk/lake/leek, mail/meal/mole/mule, nun/onion,
        ant/aunt/net, page/pig/pug, sheep/ship/shop, wall/well.
      Before a thing you may put: the, my, our, this, that, these, one, some. It
        has to agree, so "some" can't be one mule.
      For seasons and sense, ask about a word, as in "words boat".
    """
}

test "asking about nothing that reaches the page lists all his words" {
  expect Desk(1).answer(each("words", "words a", "words ,", "WORDS . a!")) == reference.dictionary()
}

test "any line's words are looked up just as they would stand in a letter" (seed: Int) {
  var rng = random.new(seed)
  line = model.draw_line(edit rng)
  on_the_page = model.orders_on(line).join(" ").replace(",", "")
  expect Desk(1).answer("words {line}")
    == on_the_page.words().map(marks => reference.look_up(marks)).join("\n")
}
