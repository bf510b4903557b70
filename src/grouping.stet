// Groups messages by their overlapping phrases. It first finds each campaign's template, from the
// messages that are closest to the original, and then matches every message against those. So a
// long personal story doesn't keep a message out of its campaign, and one that has two letters in
// it doesn't merge their campaigns.
import ./phrases { Phrase, Profile }

// The fewest senders that make a campaign. One person's mail is never a form letter.
pub type MinSenders = Int where it >= 2

// The phrases that most of a campaign's senders use, in ascending order.
type Template = List<Phrase>

// "Vote no on this bill, please" has enough for a campaign, and "Sent from my iPhone" doesn't.
const min_template_phrases = 3

// Greetings and stock sentences don't add up to this many phrases by chance.
const form_letter_phrases = 20

// Returns a label for each message's campaign, or none if it's in none. It's given only their
// profiles, so that it can't see an ignored sentence.
pub fn labels(take whole_profiles: List<Profile>, min_senders: MinSenders) -> List<Size?> {
  profiles = phrases.keep_shared(whole_profiles, min_senders)
  templates = find_templates(profiles, min_senders)
  index = index_by_phrase(templates)
  profiles.map(profile => best_template(profile, templates, index))
}

fn find_templates(profiles: [Profile], min_senders: MinSenders) -> List<Template> {
  index = index_by_phrase(profiles.map(profile => profile.shared))
  var templates = List<Template>(), is_grouped = List.filled(profiles.size, false)
  for seed in seeds(profiles) {
    if is_grouped[seed] { continue }
    members = similar_to(profiles[seed].shared, profiles, index, is_grouped)
    senders = sender_count(profiles, members)
    if senders < min_senders { continue }

    for member in members { is_grouped[member] = true }
    template = phrases.sender_counts(profiles, members)
      .filter((_, count) => 2 * count > senders)
      .keys()
      .sorted()
    if is_letter(template, members.map(at => profiles[at].phrase_count))
        and not templates.any(known => is_excerpt(template, known)) {
      templates.push(template)
    }
  }

  templates
}

// Returns one profile for each distinct set of phrases. Those with the most senders come first, as
// they're the likeliest to be an unedited letter.
fn seeds(profiles: [Profile]) -> List<Size> {
  positions: List<Size> = List.filled_by(profiles.size, at => at)
  var groups = positions.group_by(at => profiles[at].shared).values()
  groups.sort_by(group => (-sender_count(profiles, group), -profiles[group[0]].shared.size))
  groups.map(group => group[0])
}

// Returns the ungrouped profiles whose overlap with the seed is at least two thirds of both.
fn similar_to(
  seed: [Phrase],
  profiles: [Profile],
  index: Map<Phrase, List<Size>>,
  is_grouped: [Bool],
) -> List<Size> {
  // A match lacks at most a third of the seed, so it has one of these. Looking up just the rarest
  // avoids visiting everyone who wrote "Dear Senator".
  by_rarity = seed.sorted_by(phrase => index[phrase].size)
  var candidates = Set<Size>()
  for phrase in by_rarity.first_items(seed.size / 3 + 1) {
    for at in index[phrase] {
      if not is_grouped[at] { candidates.add(at) }
    }
  }

  candidates.into_list().filter(at => {
    other = profiles[at].shared
    3 * phrases.overlap(seed, other) >= 2 * max(seed.size, other.size)
  })
}

// A short template could be just the courtesies around personal letters. It's a letter if a third
// of its messages are at least half template.
fn is_letter(template: [Phrase], message_sizes: [Size]) -> Bool {
  if template.size < min_template_phrases { return false }
  template.size >= form_letter_phrases
    or 3 * message_sizes.count(size => 2 * template.size >= size) >= message_sizes.size
}

// People who cut the same paragraphs from a letter haven't started another campaign.
fn is_excerpt(template: [Phrase], whole: [Phrase]) -> Bool {
  4 * phrases.overlap(template, whole) >= 3 * template.size
}

// A message fits a template if it has more of its phrases than it lacks. The widest margin wins.
fn best_template(profile: Profile, templates: [Template], index: Map<Phrase, List<Size>>) -> Size? {
  var overlaps = Map<Size, Int>()
  for phrase in profile.shared {
    for at in index.get(phrase) else continue { overlaps.increment(at) }
  }

  fits = overlaps.map((at, overlap) => (at, 2 * overlap - templates[at].size))
  (best, best_margin) = try fits.min_by(((at, margin)) => (-margin, at))
  if best_margin > 0 { best } else { none }
}

// Returns the positions of the lists that have each phrase.
fn index_by_phrase(lists: [List<Phrase>]) -> Map<Phrase, List<Size>> {
  var index = Map<Phrase, List<Size>>()
  for at, list in lists {
    for phrase in list { index.get_or_insert(phrase, []).push(at) }
  }

  index
}

fn sender_count(profiles: [Profile], members: [Size]) -> Size {
  Set.of(members.map(at => profiles[at].sender)).size
}
