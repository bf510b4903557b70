// What the report claims about urgent terms, and why none that matches goes unreported.
part of report

// The term is on the "Urgent:" line of an entry that has the message's sender and number.
pub spec fn is_on_entry(blocks: [Block], message: Message, term: Term) -> Bool {
  any block in blocks {
    names(block, message)
      and any listed: List<Text> { listed.has(term.written) and has_urgent_line(block, listed) }
  }
}

pub spec fn has_urgent_line(block: [Text], listed: [Text]) -> Bool {
  any line in block { line == "  Urgent:   ".bytes + listed.join(", ") }
}

pub spec fn is_on_letter(block: [Text], campaign: Size, term: Term) -> Bool {
  any listed: List<Text> {
    listed.has(term.written) and any line in block {
      line == "  Letter of campaign {campaign}: ".bytes + listed.join(", ")
    }
  }
}

// Each term that matches in the message is on its entry, or is listed for its campaign's letter.
pub spec fn reports_terms(
  blocks: [Block],
  sorted: SortedMail,
  message: Message,
  search: Search,
) -> Bool {
  every term in search.matcher.terms {
    if search.matches_message(term, message) {
      is_on_entry(blocks, message, term) or any at, campaign in sorted.campaigns {
        campaign.messages.has(message) and any block in blocks { is_on_letter(block, at + 1, term) }
      }
    }
  }
}

pub spec fn says_urgent(block: [Text]) -> Bool {
  any line in block { line.starts_with("  Urgent:") }
}

pub spec fn has_urgent_first(entries: [Block]) -> Bool {
  every at, entry in entries {
    if says_urgent(entry) {
      every earlier in 0..at { says_urgent(entries[earlier]) }
    }
  }
}

spec fn shows_own_terms(blocks: [Block], sorted: SortedMail, search: Search) -> Bool {
  (every message in sorted.individual {
    shows_terms_beyond(blocks, message, Letter.empty(), search)
  })
    and every campaign in sorted.campaigns {
      every message in campaign.messages {
        shows_terms_beyond(blocks, message, campaign.letter, search)
      }
    }
}

// A term that matches in the message, and not in the letter, is on the message's entry.
spec fn shows_terms_beyond(
  blocks: [Block],
  message: Message,
  letter: Letter,
  search: Search,
) -> Bool {
  every term in search.matcher.terms {
    if search.matches_message(term, message) and not search.matches_letter(term, letter) {
      is_on_entry(blocks, message, term)
    }
  }
}

spec fn shows_letters_terms(block: [Text], found: [Campaign], search: Search) -> Bool {
  every at, campaign in found {
    every term in search.matcher.terms {
      if search.matches_letter(term, campaign.letter) { is_on_letter(block, at + 1, term) }
    }
  }
}

spec fn shows_entries_terms(blocks: [Block], entries: [Entry]) -> Bool {
  every entry in entries {
    if entry.is_urgent() {
      any block in blocks {
        has_urgent_line(block, entry.terms) and names_all(block, entry)
      }
    }
  }
}

spec fn names_all(block: [Text], entry: Entry) -> Bool {
  every message: Message {
    every letter: Letter {
      if holds(entry, message, letter) { names(block, message) }
    }
  }
}

spec fn has_marked_entry(
  entries: [Entry],
  message: Message,
  letter: Letter,
  search: Search,
) -> Bool {
  any entry in entries {
    holds(entry, message, letter) and search.is_marked(entry, letter.lines)
  }
}

proof fn own_terms_are_shown(
  blocks: [Block],
  entries: [Entry],
  sorted: SortedMail,
  search: Search,
) {
  require shows_entries_terms(blocks, entries)
  require every message in sorted.individual {
    has_marked_entry(entries, message, Letter.empty(), search)
  }

  require every campaign in sorted.campaigns {
    every message in campaign.messages {
      adds_nothing(message, campaign.letter)
        or has_marked_entry(entries, message, campaign.letter, search)
    }
  }

  claim shows_own_terms(blocks, sorted, search)

  prove every message: Message {
    every letter: Letter {
      if adds_nothing(message, letter) or has_marked_entry(entries, message, letter, search) {
        shows_terms_beyond(blocks, message, letter, search)
      }
    }
  } by {
    terms_beyond_are_shown(blocks, entries, search, message, letter)
  }
}

proof fn terms_beyond_are_shown(
  blocks: [Block],
  entries: [Entry],
  search: Search,
  message: Message,
  letter: Letter,
) {
  require shows_entries_terms(blocks, entries)
  require adds_nothing(message, letter) or has_marked_entry(entries, message, letter, search)
  claim shows_terms_beyond(blocks, message, letter, search)

  prove every term in search.matcher.terms {
    if search.matches_message(term, message) and not search.matches_letter(term, letter) {
      not adds_nothing(message, letter) and every entry in entries {
        if holds(entry, message, letter) {
          search.matches_reading(term, entry.reading, letter.lines)
        }
      }
    }
  }

  prove every term in search.matcher.terms {
    if any entry in entries {
      holds(entry, message, letter) and entry.terms.has(term.written)
    } {
      is_on_entry(blocks, message, term)
    }
  }
}
