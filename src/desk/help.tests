// The command `help`. The tests of jobs check that the game does as it says of them.
import ../desk { Desk, say }

test "help shows the same page, whatever the year and whatever has happened" {
  var session = Desk(each(1, 7))
  if each(false, true) {
    _ = say(edit session, [each("milk the gOat", "sell the gOat"), "send"])
  }

  expect session.answer(each("help", "?")) == """
    An order is a verb and a thing: "milk the goat", "sow beets", "sell some meal".
    Put each on its own line, or commas between them. A letter holds four orders,
    and three vowels. Write a vowel as a CAPITAL to smuggle it: "milk the gOat"
    arrives as "mlk th got". Y is a consonant.
    One verb can take a list: "sow beets, beans and corn". Hobb reads the verb once,
    and never takes the same thing twice in a list. A letter can name six things.

      send      post the letter, and let a month go by ("send blank" if it's empty)
      undo      strike out the last order
      change    rewrite one order, as in "change 2 mEnd the nets"
      words     list Hobb's words; "words boat" shows what looks like a boat
      farm      see the purse, the crops, the jobs and what's on Hobb's mind
      second    see Hobb's second-best reading of your last letter, and why it lost
      clerk     have Hobb's last letter read out, with its vowels
      quit      leave the game, which isn't saved

    Hobb keeps every consonant and every vowel that you send. He takes a word that's
    spelled out in full as it stands. Otherwise he picks the reading that scores most:
      3         for each thing that makes sense
      2         for each word that's in season
      2 to 6    for each word that's on his mind
    A tie goes to whichever comes first in the alphabet.

    Each job that he marks with * earns 5s, or costs 3s if it waits out two letters.
    No job can wait past February, so that month's new jobs have only one letter.
    A crop is sown (1s), reaped and sold (9s, with 6s more if it was weeded and 3s
    more in winter). The goat's milk brings 2s a month, and the sheep's wool 6s.
    Beasts cost 6s and gear 4s, and they sell for half. While one is sold, any job
    for it goes away or never turns up, with no reward or penalty.
    """
}
