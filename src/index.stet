// Finds which of many lists of phrases overlap another, without comparing it with each.
import ./phrases { Phrase }

pub type Index {
  holders: Map<Phrase, List<Size>>,  // the positions of the lists that have each phrase
  counts: List<Int>,                 // scratch space for each list, all 0 between calls
}

pub fn Index.new() -> Index { Index { holders: Map(), counts: [] } }

pub fn Index.of(lists: [List<Phrase>]) -> Index {
  var index = Index.new()
  for list in lists { index.push(list) }
  index
}

pub fn Index.push(edit self, list: [Phrase]) {
  for phrase in list { @holders.get_or_insert(phrase, []).push(@counts.size) }
  @counts.push(0)
}

pub fn Index.holder_count(self, phrase: Phrase) -> Size { @holders.get(phrase)?.size else 0 }

// Returns the position of each list that has any of the phrases, and how many it has.
pub fn Index.overlaps(edit self, phrases: [Phrase]) -> List<(Size, Int)> {
  var found = List<Size>()
  for phrase in phrases {
    for at in @holders.get(phrase) else continue {
      if @counts[at] == 0 { found.push(at) }
      @counts[at] += 1
    }
  }

  found.map(at => (at, replace(edit @counts[at], 0)))
}
