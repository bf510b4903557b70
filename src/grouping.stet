// Groups messages by their overlapping phrases. It first finds each campaign's template, from the
// messages that are closest to the original, and then matches every message against those. So a
// long personal story doesn't keep a message out of its campaign, and one that has two letters in
// it doesn't merge their campaigns.
import ./index { Index }
import ./phrases { Phrase, Phrasing, Profile, sender_count }
import ./templates { Template, fits, is_courtesy, is_footer, joins, shared_text }

// The fewest senders that make a campaign. One person's mail is never a form letter.
pub type MinSenders = Int where it >= 2

type Templates { all: List<Template> = [], index: Index = Index.new() }

// "Vote no on this bill, please" has enough for a campaign, and "Sent from my iPhone" doesn't.
const min_template_phrases = 3

// Returns a label for each message's campaign, or none if it's in none. It's given only their
// phrasings, so that it can't see an ignored sentence.
pub fn labels(take phrasings: List<Phrasing>, min_senders: MinSenders) -> List<Size?> {
  profiles = phrases.keep_shared(phrasings, min_senders)
  var templates = find_templates(profiles, min_senders)
  var found = profiles.map(profile => templates.best_fit(profile))

  // If a template's members don't make a campaign, they try the others.
  var dropped = Set<Size>()
  loop {
    var members = List.filled(templates.all.size, List<Size>())
    for at, best in found { members[best else continue].push(at) }

    weak = positions(members.size).filter(label => not dropped.has(label)).filter(label => {
      sender_count(profiles, members[label]) < min_senders
        or is_courtesy(templates.all[label], profiles, members[label])
    })

    if weak.is_empty() { return found }
    dropped.extend(weak)
    for at in weak.flat_map(label => members[label]) {
      found[at] = templates.best_fit(profiles[at], except: dropped)
    }
  }
}

fn find_templates(profiles: [Profile], min_senders: MinSenders) -> Templates {
  var index = Index.of(profiles.map(profile => profile.shared))
  var templates = Templates {}, is_grouped = List.filled(profiles.size, false)
  for seed in seeds(profiles) {
    while not is_grouped[seed] {
      members = similar_to(profiles[seed].shared, profiles, edit index, is_grouped)
      if sender_count(profiles, members) < min_senders { break }

      for member in templates.learn_from(profiles, members) { is_grouped[member] = true }
    }
  }

  templates
}

// Adopts any letter that the members share, and returns those whose grouping is settled.
fn Templates.learn_from(edit self, profiles: [Profile], members: [Size]) -> List<Size> {
  close = match shared_text(profiles, members) {
    :letter(template) => {
      adopted = @adopt(template, profiles, members)
      members.filter(
        at => joins(profiles[at], adopted, phrases.overlap(profiles[at].shared, adopted))
      )
    }
    :courtesies(text) => members.filter(at => fits(profiles[at].shared, text))
  }

  // Those who are too far from what most of the members wrote may share a letter of their own. But
  // if that's all of them, trying again would only find the same members.
  if close.is_empty() { members } else { close }
}

// Adds the template if it's new. Returns the known one that stands for it, or else itself.
fn Templates.adopt(
  edit self,
  template: Template,
  profiles: [Profile],
  members: [Size],
) -> Template {
  if template.size < min_template_phrases { return template }

  // People who cut the same paragraphs from a letter haven't started another campaign, so long as
  // they still fit it.
  wholes = @index.overlaps(template)
    .filter(((_, overlap)) => 4 * overlap >= 3 * template.size)
    .map(((at, _)) => at)
    .sorted()
  if wholes.first_where(at => fits(template, @all[at])) is some(at) { return @all[at] }

  if wholes.is_empty() or not is_footer(template, profiles, members) {
    @all.push(template)
    @index.push(template)
  }

  template
}

// Returns one profile for each distinct set of phrases. Those with the most senders come first, as
// they're the likeliest to be an unedited letter, unless they're only courtesies.
fn seeds(profiles: [Profile]) -> List<Size> {
  var ranked = positions(profiles.size).group_by(at => profiles[at].shared).map((shared, group) => {
    (is_courtesy(shared, profiles, group), -sender_count(profiles, group), -shared.size, group[0])
  })

  ranked.sort()
  ranked.map(((_, _, _, seed)) => seed)
}

// Returns the ungrouped profiles whose overlap with the seed is at least two thirds of both.
fn similar_to(
  seed: [Phrase],
  profiles: [Profile],
  edit index: Index,
  is_grouped: [Bool],
) -> List<Size> {
  // A match lacks at most a third of the seed, so it has one of the rarest third. Looking up those
  // avoids visiting everyone who wrote "Dear Senator", and any that are nearly as rare thin out the
  // candidates for little more.
  by_rarity = seed.sorted_by(phrase => index.holder_count(phrase))
  max_holders = 2 * index.holder_count(by_rarity.get(seed.size / 3) else return [])
  rarest = by_rarity.first_items(2 * seed.size / 3 + 1)
    .filter(phrase => index.holder_count(phrase) <= max_holders)
  needed = rarest.size - seed.size / 3
  candidates = index.overlaps(rarest).filter_map(((at, overlap)) => {
    if overlap >= needed and not is_grouped[at] { some(at) } else { none }
  })

  candidates.filter(at => {
    other = profiles[at].shared
    3 * phrases.overlap(seed, other) >= 2 * max(seed.size, other.size)
  })
}

// Of the templates that the message could join, the one with the widest margin wins.
fn Templates.best_fit(edit self, profile: Profile, except: Set<Size> = Set()) -> Size? {
  margins = @index.overlaps(profile.shared).filter_map(((at, overlap)) => {
    if not joins(profile, @all[at], overlap) or except.has(at) { return none }
    some((at, 2 * overlap - @all[at].size))
  })

  margins.min_by(((at, margin)) => (-margin, at))?.0
}

fn positions(count: Size) -> List<Size> { List.filled_by(count, at => at) }
