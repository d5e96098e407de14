// The steward's own letter. He writes in the same script, and has the same few vowels.
import ./fancies
import ./farm { Outcome }
import ./game { Report }
import ./script
import ./steward { Topic }

// `plain` has a line for each paragraph, and `chosen` has the positions of the vowels that he'd
// like to smuggle.
pub type Reply { pub readonly plain: Text = "", chosen: List<Size> = [] }

pub fn Reply.new(report: Report) -> Reply {
  var reply = Reply {}
  reply.add("Dear Employer,")
  for outcome in report.outcomes { reply.add(with_money(outcome)) }
  for job in report.new_jobs { reply.add_about(:thing(job.deed.thing), "* {job.news}") }
  reply.add("Your faithful servant, Hobb")
  if report.fancy is some(topic) { reply.add_about(topic, "P.S. {fancies.confession(topic)}") }
  reply
}

fn with_money(outcome: Outcome) -> Text {
  match outcome.shillings {
    0 => outcome.remark
    1.. => "{outcome.remark} (+{outcome.shillings}s)"
    else => "{outcome.remark} ({outcome.shillings}s)"
  }
}

fn Reply.add(edit self, paragraph: Str) { @plain.add("{paragraph}\n") }

// Adds a paragraph, and spends a vowel on the first word in it that names the topic.
fn Reply.add_about(edit self, topic: Topic, paragraph: Str) {
  var start = @plain.size
  @add(paragraph)
  for word in paragraph.split_in(ascii_set(" ,.?!")) {
    if topic.spellings().has(copy word) {
      @chosen.push(start + most_telling_vowel(word, topic))
      return
    }

    start += word.size + 1
  }

  panic("a paragraph names its topic")
}

// Returns the position of the vowel that leaves the fewest look-alikes standing.
fn most_telling_vowel(word: Str, topic: Topic) -> Size {
  rivals = fancies.look_alikes(topic).flat_map(rival => rival.spellings())
  var scored = List<(Size, Size)>()
  for at, letter in word.bytes {
    if not script.is_vowel(letter) { continue }

    marks = script.ink(word[..at]) + [letter] + script.ink(word[at + 1..])
    scored.push((rivals.count(rival => script.fits(marks, rival)), at))
  }

  (scored.min() else panic("every word has a vowel")).1
}

// The letter as it arrives.
pub fn Reply.marks(self) -> List<u8> {
  claim result.count(letter => is_any_vowel(letter)) <= 3
  claim result.filter(letter => not is_any_vowel(letter))
    == @plain.bytes.filter(letter => not is_any_vowel(letter))

  // A vowel that he sends is really in his word, and at that place.
  claim drops_only_vowels(@plain.bytes, result)

  var page = List<u8>(), spent = 0
  for at, letter in @plain.bytes {
    invariant page.count(mark => is_any_vowel(mark)) == spent <= 3

    if not script.is_vowel(letter.lower_ascii()) {
      page.push(letter)
    } else if spent < script.vowel_allowance and @chosen.has(at) {
      page.push(letter)
      spent += 1
    }
  }

  page
}

// Whether the page can be made from the plain text by leaving out vowels, and in no other way.
spec fn drops_only_vowels(plain: [u8], page: [u8]) -> Bool {
  if plain.size == 0 { return page.size == 0 }
  last = plain[plain.size - 1]
  earlier = plain[..plain.size - 1]
  (page.last() == last and drops_only_vowels(earlier, page[..page.size - 1]))
    or (is_any_vowel(last) and drops_only_vowels(earlier, page))
}

spec fn is_any_vowel(letter: u8) -> Bool {
  letter is 'a' | 'e' | 'i' | 'o' | 'u' | 'A' | 'E' | 'I' | 'O' | 'U'
}
