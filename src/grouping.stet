// Groups messages by their overlapping phrases. It first finds each campaign's template, from the
// messages that are closest to the original, and then matches every message against those. So a
// long personal story doesn't keep a message out of its campaign, and one that has two letters in
// it doesn't merge their campaigns.
import ./phrases { Phrase, Profile }

// The fewest senders that make a campaign. One person's mail is never a form letter.
pub type MinSenders = Int where it >= 2

// The phrases that most of a campaign's senders use, in ascending order.
type Template = List<Phrase>

// "Vote no on this bill, please" has enough for a campaign, and "Sent from my iPhone" doesn't.
const min_template_phrases = 3

// Greetings and stock sentences don't add up to this many phrases by chance.
const form_letter_phrases = 20

// Returns a label for each message's campaign, or none if it's in none. It's given only their
// profiles, so that it can't see an ignored sentence.
pub fn labels(take whole_profiles: List<Profile>, min_senders: MinSenders) -> List<Size?> {
  profiles = phrases.keep_shared(whole_profiles, min_senders)
  templates = find_templates(profiles, min_senders)

  // A template can lose senders to a better fit. If it's left with too few, they try the others.
  var members = List.filled(templates.size, List<Size>())
  for at, best in best_templates(profiles, templates) { members[best else continue].push(at) }

  var kept = List<Template>()
  for at, template in templates {
    if sender_count(profiles, members[at]) >= min_senders { kept.push(template) }
  }

  best_templates(profiles, kept)
}

fn find_templates(profiles: [Profile], min_senders: MinSenders) -> List<Template> {
  index = index_by_phrase(profiles.map(profile => profile.shared))
  var templates = List<Template>(), is_grouped = List.filled(profiles.size, false)
  for seed in seeds(profiles) {
    while not is_grouped[seed] {
      members = similar_to(profiles[seed].shared, profiles, index, is_grouped)
      senders = sender_count(profiles, members)
      if senders < min_senders { break }

      template = phrases.sender_counts(profiles, members)
        .filter((_, count) => 2 * count > senders)
        .keys()
        .sorted()
      home = adopt(edit templates, template, members.map(at => profiles[at].phrase_count))

      // Those who are too far from what most of the members wrote may share a letter of their own.
      fitting = members.filter(at => fits(profiles[at].shared, home))
      for member in if fitting.is_empty() { members } else { fitting } { is_grouped[member] = true }
    }
  }

  templates
}

// Adds the template if it's a new letter. Returns the known one that stands for it, or else itself.
fn adopt(edit known: List<Template>, template: Template, message_sizes: [Size]) -> Template {
  if template.size < min_template_phrases { return template }

  // People who cut the same paragraphs from a letter haven't started another campaign, so long as
  // they still fit it.
  wholes = known.filter(whole => 4 * phrases.overlap(template, whole) >= 3 * template.size)
  if wholes.first_where(whole => fits(template, whole)) is some(whole) { return whole }

  // A short template could be just the courtesies around personal letters, and an excerpt could be
  // just a footer. So each has to be the bulk of a third of its messages.
  is_long = template.size >= form_letter_phrases
  is_bulk = 3 * message_sizes.count(size => 2 * template.size >= size) >= message_sizes.size
  is_letter = if wholes.is_empty() { is_long or is_bulk } else { is_long and is_bulk }
  if is_letter { known.push(template) }
  template
}

// Text fits a template if it has more of its phrases than it lacks.
fn fits(text: [Phrase], template: [Phrase]) -> Bool {
  2 * phrases.overlap(text, template) > template.size
}

// Returns one profile for each distinct set of phrases. Those with the most senders come first, as
// they're the likeliest to be an unedited letter.
fn seeds(profiles: [Profile]) -> List<Size> {
  positions: List<Size> = List.filled_by(profiles.size, at => at)
  var groups = positions.group_by(at => profiles[at].shared).values()
  groups.sort_by(group => (-sender_count(profiles, group), -profiles[group[0]].shared.size))
  groups.map(group => group[0])
}

// Returns the ungrouped profiles whose overlap with the seed is at least two thirds of both.
fn similar_to(
  seed: [Phrase],
  profiles: [Profile],
  index: Map<Phrase, List<Size>>,
  is_grouped: [Bool],
) -> List<Size> {
  // A match lacks at most a third of the seed, so it has one of these. Looking up just the rarest
  // avoids visiting everyone who wrote "Dear Senator".
  by_rarity = seed.sorted_by(phrase => index[phrase].size)
  var candidates = Set<Size>()
  for phrase in by_rarity.first_items(seed.size / 3 + 1) {
    for at in index[phrase] {
      if not is_grouped[at] { candidates.add(at) }
    }
  }

  candidates.into_list().filter(at => {
    other = profiles[at].shared
    3 * phrases.overlap(seed, other) >= 2 * max(seed.size, other.size)
  })
}

fn best_templates(profiles: [Profile], templates: [Template]) -> List<Size?> {
  index = index_by_phrase(templates)
  profiles.map(profile => best_template(profile, templates, index))
}

// Of the templates that a message fits, the one with the widest margin wins.
fn best_template(profile: Profile, templates: [Template], index: Map<Phrase, List<Size>>) -> Size? {
  var overlaps = Map<Size, Int>()
  for phrase in profile.shared {
    for at in index.get(phrase) else continue { overlaps.increment(at) }
  }

  margins = overlaps.map((at, overlap) => (at, 2 * overlap - templates[at].size))
  (best, best_margin) = try margins.min_by(((at, margin)) => (-margin, at))
  if best_margin > 0 { best } else { none }
}

// Returns the positions of the lists that have each phrase.
fn index_by_phrase(lists: [List<Phrase>]) -> Map<Phrase, List<Size>> {
  var index = Map<Phrase, List<Size>>()
  for at, list in lists {
    for phrase in list { index.get_or_insert(phrase, []).push(at) }
  }

  index
}

fn sender_count(profiles: [Profile], members: [Size]) -> Size {
  Set.of(members.map(at => profiles[at].sender)).size
}
