// The mail that this folder's tests send, and pieces of the reports that they expect.
import ../mail_reader { Mail }

pub const names: List<Text> = [
  "Ann", "Bob", "Cy", "Dee", "Eve", "Fay", "Gus", "Hal", "Ida", "Jo", "Kim",
]

pub const support = "I urge you to support the Wetlands Protection Act."
pub const oppose = "I urge you to oppose the Wetlands Protection Act."
pub const marshes = "Marshes shield our towns from floods and filter the water that we drink."
pub const drained = "Half of our wetlands have already been drained or paved."
pub const recess = "Please vote on the bill before the spring recess."
pub const supporting = "{support} {marshes} {drained}"
pub const opposing = "{oppose} {marshes} {drained}"

pub fn letter_from(name: Str, subject: Str, body: Str) -> Mail {
  address = if name.is_empty() { "" } else { "{name}@example.org" }
  Mail { address, name, date: "", subject, texts: [body], unread: [] }
}

// A copy of the wetlands letter, with what its writer added.
pub fn wetlands_from(name: Str, added: Str = "") -> Mail {
  letter_from(name, "Save our wetlands", "{supporting} {added}")
}

// Has each of the names in turn send one of the bodies.
pub fn one_each(bodies: [Text]) -> List<Mail> {
  List.filled_by(bodies.size, at => letter_from(names[at], "", bodies[at]))
}

pub const reversal = "I urge you to [-support-][+oppose+] the Wetlands Protection Act."

pub const wetlands_letter =
  "  Subject: Save our wetlands\n  | {support}\n  | {marshes}\n  | {drained}"

// The queue's entry for a message that's in no campaign.
pub fn entry(place: Int, number: Int, wrote: [Text]) -> Text {
  name = names[number - 1]
  "\n{place}. {name} <{name.lower_ascii()}@example.org>, no campaign\n"
    + "  Message {number}, undated\n"
    + wrote.map(sentence => "  Wrote:    {sentence}\n").join("")
}

// The start of the queue's entry for messages in the first campaign.
pub fn heading(place: Int, name: Str, numbers: [Int]) -> Text {
  "\n{place}. {name} <{name.lower_ascii()}@example.org>, campaign 1\n"
    + numbers.map(number => "  Message {number}, undated\n").join("")
}

pub fn changed(text: Str, marked: Str) -> Text { "  Changed:  {text}\n            {marked}\n" }
