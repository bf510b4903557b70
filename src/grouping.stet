// Groups messages by their overlapping phrases. It first finds each campaign's template, from the
// messages that are closest to the original, and then matches every message against those. So a
// long personal story doesn't keep a message out of its campaign, and one that has two letters in
// it doesn't merge their campaigns.
import ./index { Index }
import ./phrases { Phrase, Profile }

// The fewest senders that make a campaign. One person's mail is never a form letter.
pub type MinSenders = Int where it >= 2

// The phrases that most of a campaign's senders use, in ascending order.
type Template = List<Phrase>

type Templates { all: List<Template> = [], index: Index = Index.new() }

// "Vote no on this bill, please" has enough for a campaign, and "Sent from my iPhone" doesn't.
const min_template_phrases = 3

// Greetings and stock sentences don't add up to this many phrases by chance.
const form_letter_phrases = 20

// Returns a label for each message's campaign, or none if it's in none. It's given only their
// profiles, so that it can't see an ignored sentence.
pub fn labels(take whole_profiles: List<Profile>, min_senders: MinSenders) -> List<Size?> {
  profiles = phrases.keep_shared(whole_profiles, min_senders)
  var templates = find_templates(profiles, min_senders)
  var found = profiles.map(profile => templates.best_fit(profile.shared))

  // A template can lose senders to a better fit. If it's left with too few, they try the others.
  var members = List.filled(templates.all.size, List<Size>())
  for at, best in found { members[best else continue].push(at) }

  is_weak = members.map(own => sender_count(profiles, own) < min_senders)
  for label, own in members {
    if not is_weak[label] { continue }
    for at in own {
      found[at] = templates.best_fit(profiles[at].shared, except: is_weak)
    }
  }

  found
}

fn find_templates(profiles: [Profile], min_senders: MinSenders) -> Templates {
  var index = Index.of(profiles.map(profile => profile.shared))
  var templates = Templates {}, is_grouped = List.filled(profiles.size, false)
  for seed in seeds(profiles) {
    while not is_grouped[seed] {
      members = similar_to(profiles[seed].shared, profiles, edit index, is_grouped)
      senders = sender_count(profiles, members)
      if senders < min_senders { break }

      template = phrases.sender_counts(profiles, members)
        .filter((_, count) => 2 * count > senders)
        .keys()
        .sorted()
      home = templates.adopt(template, members.map(at => profiles[at].phrase_count))

      // Those who are too far from what most of the members wrote may share a letter of their own.
      fitting = members.filter(at => fits(profiles[at].shared, home))
      for member in if fitting.is_empty() { members } else { fitting } { is_grouped[member] = true }
    }
  }

  templates
}

// Adds the template if it's a new letter. Returns the known one that stands for it, or else itself.
fn Templates.adopt(edit self, template: Template, message_sizes: [Size]) -> Template {
  if template.size < min_template_phrases { return template }

  // People who cut the same paragraphs from a letter haven't started another campaign, so long as
  // they still fit it.
  wholes = @index.overlaps(template)
    .filter(((_, overlap)) => 4 * overlap >= 3 * template.size)
    .map(((at, _)) => at)
    .sorted()
  if wholes.first_where(at => fits(template, @all[at])) is some(at) { return @all[at] }

  // A short template could be just the courtesies around personal letters, and an excerpt could be
  // just a footer. So each has to be the bulk of a third of its messages.
  is_long = template.size >= form_letter_phrases
  is_bulk = 3 * message_sizes.count(size => 2 * template.size >= size) >= message_sizes.size
  is_letter = if wholes.is_empty() { is_long or is_bulk } else { is_long and is_bulk }
  if is_letter {
    @all.push(template)
    @index.push(template)
  }

  template
}

// Text fits a template if it has more of its phrases than it lacks.
fn fits(text: [Phrase], template: [Phrase]) -> Bool {
  2 * phrases.overlap(text, template) > template.size
}

// Returns one profile for each distinct set of phrases. Those with the most senders come first, as
// they're the likeliest to be an unedited letter.
fn seeds(profiles: [Profile]) -> List<Size> {
  positions: List<Size> = List.filled_by(profiles.size, at => at)
  var groups = positions.group_by(at => profiles[at].shared).values()
  groups.sort_by(group => (-sender_count(profiles, group), -profiles[group[0]].shared.size))
  groups.map(group => group[0])
}

// Returns the ungrouped profiles whose overlap with the seed is at least two thirds of both.
fn similar_to(
  seed: [Phrase],
  profiles: [Profile],
  edit index: Index,
  is_grouped: [Bool],
) -> List<Size> {
  // A match lacks at most a third of the seed, so it has one of the rarest third. Looking up those
  // avoids visiting everyone who wrote "Dear Senator", and any that are nearly as rare thin out the
  // candidates for little more.
  by_rarity = seed.sorted_by(phrase => index.holder_count(phrase))
  max_holders = 2 * index.holder_count(by_rarity.get(seed.size / 3) else return [])
  rarest = by_rarity.first_items(2 * seed.size / 3 + 1)
    .filter(phrase => index.holder_count(phrase) <= max_holders)
  needed = rarest.size - seed.size / 3
  candidates = index.overlaps(rarest).filter_map(((at, overlap)) => {
    if overlap >= needed and not is_grouped[at] { some(at) } else { none }
  })

  candidates.filter(at => {
    other = profiles[at].shared
    3 * phrases.overlap(seed, other) >= 2 * max(seed.size, other.size)
  })
}

// Of the templates that the text fits, the one with the widest margin wins.
fn Templates.best_fit(edit self, text: [Phrase], except: [Bool] = []) -> Size? {
  margins = @index.overlaps(text).filter_map(((at, overlap)) => {
    margin = 2 * overlap - @all[at].size
    if margin > 0 and except.get(at) != true { some((at, margin)) } else { none }
  })

  margins.min_by(((at, margin)) => (-margin, at))?.0
}

fn sender_count(profiles: [Profile], members: [Size]) -> Size {
  Set.of(members.map(at => profiles[at].sender)).size
}
