// Decides which entries and letters are urgent, by the terms that staff have listed.
import ./alignment { Passage }
import ./campaigns { Campaign }
import ./blanks { blank }
import ./letters { Letter, Line }
import ./matching { Matcher }
import ./ranking { Entry }
import ./reading_queue { Reading }

pub data Search { matcher: Matcher, ignored: Set<Text> }

pub fn Search.of(urgent: Matcher?, ignored: Set<Text>) -> Search? {
  Search { matcher: try urgent, ignored }
}

// Gives each entry its terms, and moves those that have any to the front.
pub fn Search.promote(self, entries: [Entry], campaigns: [Campaign]) -> List<Entry> {
  marked = entries.map(entry => {
    lines: [Line] = if entry.reading.campaign is some(number) {
      campaigns[number - 1].letter.lines
    } else {
      []
    }

    Entry { ..entry, terms: @in_reading(entry.reading, lines) }
  })

  marked.filter(entry => entry.is_urgent()) + marked.filter(entry => not entry.is_urgent())
}

pub fn Search.in_letter(self, letter: Letter) -> List<Text> {
  var found = Set<Size>()
  if letter.subject is some(subject) { found.add_all(@matcher.find(subject)) }
  for line in letter.lines { found.add_all(@in_line(line)) }
  @matcher.written(found)
}

// `lines` is the letter that the reading was compared with.
fn Search.in_reading(self, reading: Reading, lines: [Line]) -> List<Text> {
  var found = Set<Size>()
  if reading.subject is some(subject) { found.add_all(@matcher.find(subject)) }
  for passage in reading.passages { found.add_all(@in_passage(passage, lines)) }
  for unread in reading.unread {
    if unread is :attachment(name, _) { found.add_all(@matcher.find(name)) }
  }

  @matcher.written(found)
}

// A term that's in the replaced line is the campaign's, or one about evictions would flood the top.
fn Search.in_passage(self, passage: Passage, lines: [Line]) -> Set<Size> {
  found = @in_sentence(passage.text)
  if found.is_empty() { return found }
  replaced = lines.first_where(line => passage.original == line.text) else return found
  found.difference(@in_line(replaced))
}

fn Search.in_sentence(self, sentence: Text) -> Set<Size> {
  if @ignored.has(sentence) { Set() } else { @matcher.find(sentence) }
}

// A "___" in a line that most senders wrote is only punctuation, as it is in their messages.
fn Search.in_line(self, line: Line) -> Set<Size> {
  if @ignored.has(line.text) { return Set() }
  if not line.has_blanks { return @matcher.find(line.text) }

  var found = Set<Size>()
  for piece in line.text.split_text(blank) { found.add_all(@matcher.find(piece)) }
  found
}
