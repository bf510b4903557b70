// Decides which entries and letters are urgent, by the terms that staff have listed.
import ./alignment { Passage }
import ./campaigns { Campaign }
import ./blanks { blank }
import ./letters { Letter, Line }
import ./matching { Matcher, matches }
import ./messages { Message }
import ./ranking { Entry }
import ./reading_queue { Reading, adds_nothing, is_complete }
import ./terms { Term }

pub data Search { matcher: Matcher, ignored: Set<Text> }

pub fn Search.of(urgent: Matcher?, ignored: Set<Text>) -> Search? {
  claim if urgent is some(matcher) {
    result is some(search) and search.matcher.terms == matcher.terms and search.ignored == ignored
  }

  Search { matcher: try urgent, ignored }
}

pub spec fn Search.matches_message(self, term: Term, message: Message) -> Bool {
  message.subject != "" and matches(term, message.subject)
    or (any sentence in message.sentences { @matches_sentence(term, sentence) })
    or any unread in message.unread { unread is :attachment(name, _) and matches(term, name) }
}

pub spec fn Search.matches_reading(self, term: Term, reading: Reading, lines: [Line]) -> Bool {
  reading.subject is some(subject) and matches(term, subject)
    or (any passage in reading.passages { @matches_passage(term, passage, lines) })
    or any unread in reading.unread { unread is :attachment(name, _) and matches(term, name) }
}

pub spec fn Search.matches_letter(self, term: Term, letter: Letter) -> Bool {
  letter.subject is some(subject) and matches(term, subject)
    or any line in letter.lines { @matches_line(term, line) }
}

pub spec fn Search.matches_passage(self, term: Term, passage: Passage, lines: [Line]) -> Bool {
  @matches_sentence(term, passage.text)
    and not any line in lines { passage.original == line.text and @matches_line(term, line) }
}

pub spec fn Search.matches_sentence(self, term: Term, sentence: Text) -> Bool {
  not @ignored.has(sentence) and matches(term, sentence)
}

pub spec fn Search.matches_line(self, term: Term, line: Line) -> Bool {
  if not line.has_blanks { return @matches_sentence(term, line.text) }
  not @ignored.has(line.text) and any piece in line.text.split_text(blank) { matches(term, piece) }
}

// Whatever the queue leaves out of a message, or puts down to its campaign, is in the letter.
pub proof fn no_match_is_lost(search: Search, term: Term, message: Message, letter: Letter) {
  claim if search.matches_message(term, message) and not search.matches_letter(term, letter) {
    not adds_nothing(message, letter) and every reading: Reading {
      if is_complete(reading, message, letter) {
        search.matches_reading(term, reading, letter.lines)
      }
    }
  }
}

// The entry has exactly the terms that match it.
pub spec fn Search.is_marked(self, entry: Entry, lines: [Line]) -> Bool {
  opaque

  every written: Text {
    entry.terms.has(written) == any term in @matcher.terms {
      term.written == written and @matches_reading(term, entry.reading, lines)
    }
  }
}

pub spec fn Search.are_marked(self, entries: [Entry], campaigns: [Campaign]) -> Bool {
  every entry in entries {
    (if entry.reading.campaign is none { @is_marked(entry, []) })
      and every at, campaign in campaigns {
        if entry.reading.campaign == at + 1 { @is_marked(entry, campaign.letter.lines) }
      }
  }
}

pub spec fn is_urgent_first(entries: [Entry]) -> Bool {
  every at, entry in entries {
    if entry.is_urgent() {
      every earlier in 0..at { entries[earlier].is_urgent() }
    }
  }
}

// Gives each entry its terms, and moves those that have any to the front.
pub fn Search.promote(self, entries: [Entry], campaigns: [Campaign]) -> List<Entry> {
  claim result.size == entries.size
  claim every entry in entries {
    result.any(kept => kept.reading == entry.reading and kept.sources == entry.sources)
  }

  claim @are_marked(result, campaigns)
  claim is_urgent_first(result)

  var urgent = List<Entry>(), others = List<Entry>()
  for entry in entries {
    invariant urgent.all(each => each.is_urgent()) and others.all(each => not each.is_urgent())

    marked = @mark(entry, lines_for(entry.reading, campaigns))
    if marked.is_urgent() { urgent.push(marked) } else { others.push(marked) }
  }

  urgent + others
}

// Returns the lines of the letter that the reading was compared with.
fn lines_for(reading: Reading, campaigns: [Campaign]) -> [Line] {
  number = reading.campaign else return []
  campaigns[number - 1].letter.lines
}

fn Search.mark(self, entry: Entry, lines: [Line]) -> Entry {
  claim result.reading == entry.reading and result.sources == entry.sources
  claim @is_marked(result, lines)

  Entry { ..entry, terms: @matcher.written(@in_reading(entry.reading, lines)) }
}

// Like those below, this returns positions in the list of terms.
pub fn Search.in_letter(self, letter: Letter) -> Set<Size> {
  claim every at, term in @matcher.terms { result.has(at) == @matches_letter(term, letter) }

  var found = Set<Size>()
  if letter.subject is some(subject) { found.add_all(@matcher.find(subject)) }
  for line in letter.lines { found.add_all(@in_line(line)) }
  found
}

fn Search.in_reading(self, reading: Reading, lines: [Line]) -> Set<Size> {
  claim every at, term in @matcher.terms {
    result.has(at) == @matches_reading(term, reading, lines)
  }

  var found = Set<Size>()
  if reading.subject is some(subject) { found.add_all(@matcher.find(subject)) }
  for passage in reading.passages { found.add_all(@in_passage(passage, lines)) }
  for unread in reading.unread {
    if unread is :attachment(name, _) { found.add_all(@matcher.find(name)) }
  }

  found
}

// A term that's in the replaced line is the campaign's, or one about evictions would flood the top.
fn Search.in_passage(self, passage: Passage, lines: [Line]) -> Set<Size> {
  claim every at, term in @matcher.terms {
    result.has(at) == @matches_passage(term, passage, lines)
  }

  var found = @in_sentence(passage.text)
  if found.is_empty() { return found }
  for line in lines {
    if passage.original == line.text { found = found.difference(@in_line(line)) }
  }

  found
}

fn Search.in_sentence(self, sentence: Text) -> Set<Size> {
  claim every at, term in @matcher.terms { result.has(at) == @matches_sentence(term, sentence) }

  if @ignored.has(sentence) { Set() } else { @matcher.find(sentence) }
}

// A "___" in a line that most senders wrote is only punctuation, as it is in their messages.
fn Search.in_line(self, line: Line) -> Set<Size> {
  claim every at, term in @matcher.terms { result.has(at) == @matches_line(term, line) }

  if @ignored.has(line.text) { return Set() }
  if not line.has_blanks { return @matcher.find(line.text) }

  var found = Set<Size>()
  for piece in line.text.split_text(blank) { found.add_all(@matcher.find(piece)) }
  found
}
