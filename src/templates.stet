// The rules for what a campaign's template is, and which messages can join it.
//
// A greeting, thanks and a closing can be most of a short letter, and personal mail has those too.
// So a message that dwarfs a short template has no say in it, and joins only if it has all of it.
import ./phrases { Phrase, Profile, sender_count }

// Greetings and stock sentences don't add up to more phrases than this by chance.
const max_short_phrases = 19

// The phrases that most of a campaign's senders use, in ascending order.
pub type Template = List<Phrase>

// What some similar messages have in common. It's only courtesies if none of them has a say in it.
pub type SharedText = letter(Template) | courtesies(List<Phrase>)

pub fn shared_text(profiles: [Profile], members: [Size]) -> SharedText {
  common = common_phrases(profiles, members)
  if not is_short(common) { return :letter(common) }
  :letter(short_template(profiles, members) else return :courtesies(common))
}

fn common_phrases(profiles: [Profile], members: [Size]) -> List<Phrase> {
  senders = sender_count(profiles, members)
  phrases.senders_by_phrase(profiles, members)
    .filter((_, count) => is_most(count, senders))
    .keys()
    .sorted()
}

// Who has a say depends on the template's size, so this leaves out the longest members until none
// dwarfs what the rest have in common.
fn short_template(profiles: [Profile], members: [Size]) -> Template? {
  var voters = members.filter(at => not dwarfs(profiles[at], max_short_phrases))
  loop {
    longest = profiles[try voters.max_by(at => profiles[at].prose_size)]
    template = common_phrases(profiles, voters)
    if not dwarfs(longest, template.size) { return template }
    voters.retain(at => profiles[at].prose_size < longest.prose_size)
  }
}

pub fn fits(text: [Phrase], template: [Phrase]) -> Bool {
  is_most(phrases.overlap(text, template), template.size)
}

// `overlap` is how many of the template's phrases the message has.
pub fn joins(profile: Profile, template: [Phrase], overlap: Int) -> Bool {
  if is_short(template) and dwarfs(profile, template.size) { return overlap == template.size }
  is_most(overlap, template.size)
}

// Such text is taken for the greeting and thanks around personal letters.
pub fn is_courtesy(text: [Phrase], profiles: [Profile], members: [Size]) -> Bool {
  is_short(text) and not is_bulk(text, profiles, members)
}

// Such an excerpt from another campaign's letter isn't a campaign of its own.
pub fn is_footer(excerpt: [Phrase], profiles: [Profile], members: [Size]) -> Bool {
  is_short(excerpt) or not is_bulk(excerpt, profiles, members)
}

// The text is at least half of a message from a third of the members' senders.
fn is_bulk(text: [Phrase], profiles: [Profile], members: [Size]) -> Bool {
  brief = members.filter(at => not dwarfs(profiles[at], text.size))
  3 * sender_count(profiles, brief) >= sender_count(profiles, members)
}

fn is_short(text: [Phrase]) -> Bool { text.size <= max_short_phrases }

// The message is more than twice as long as a text that has this many phrases.
fn dwarfs(profile: Profile, text_size: Size) -> Bool { profile.prose_size > 2 * text_size }

fn is_most(part: Int, whole: Int) -> Bool { 2 * part > whole }
