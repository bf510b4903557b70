type FewPhrases = u64 where it < 9

fn set_of(list: [FewPhrases]) -> List<Phrase> { Set.of(list.map(n => u64(n))).keys().sorted() }

test "each search finds the overlaps that comparing every pair does" (
  lists: List<List<FewPhrases>>,
) {
  sets = lists.map(set_of)
  var index = Index.of(sets)
  for own in sets {
    pairs: List<(Size, Int)> = List.filled_by(sets.size, at => (at, phrases.overlap(own, sets[at])))
    expect index.overlaps(own).sorted() == pairs.filter(((_, overlap)) => overlap > 0)
  }
}
