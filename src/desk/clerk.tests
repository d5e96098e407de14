// The command `clerk`, and the letters from Hobb that he reads out.
import random
import ../desk { Desk, answers_in_year, fill_letter }
import ../model

test "the clerk restores Hobb's vowels, on request or always" {
  answers = answers_in_year(1, ["milk the gOat", "send", "clerk"])
  expect answers[1].contains("\n  mlkd th gt, nd sld wht sh dd nt kck vr. (+2s)\n")
  expect answers[2].contains("\n  I milked the goat, and sold")
  expect not Desk(1).greeting().contains("Dear Employer")
  expect Desk(1, has_clerk: true).greeting().contains("Dear Employer")
}

fn without_vowels_or_spaces(page: Str) -> List<u8> {
  page.bytes.filter(letter => not "aeiouAEIOU \n".has(letter))
}

test "all year, his printed letter has the clerk's consonants and at most three vowels" (
  seed: Int,
) {
  var session = Desk(seed), rng = random.new(seed)
  for month in 0..=12 {
    page = if month == 0 { session.greeting() } else { session.answer("send") }
    written = page.split_text("Hobb writes:\n")[1].cut_text("\n\n").0
    read_out = session.answer("clerk")
    expect model.count_vowels(written) <= 3
    expect without_vowels_or_spaces(written)
      == without_vowels_or_spaces(read_out.trim_prefix("Your clerk reads it out:"))
    if month < 12 { _ = fill_letter(edit session, edit rng) }
  }
}

test "a letter has no postscript when Hobb has no fancy" {
  expect Desk(17).greeting().contains("\n  Yr fthfl srvnt, Hbb\n\n=== March")
  expect Desk(17).answer("clerk") == """
    Your clerk reads it out:
      Dear Employer,
      * The goat is about to kid, and somebody should mind her.
      * The gate is off its hinges. Shall I mend it?
      Your faithful servant, Hobb
    """
}
