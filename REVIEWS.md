# Reviews

## 2027-01-08, at 29040ce
I ran the built program on relayed mail with odd Reply-To headers and `--relay` values, one sender's
repeats, ties, blanks, urgent terms with `--ignore` and attachments, HTML, alternatives, forwards,
character sets, a CRLF mbox, one that's cut short, one inside a message, a linked Maildir, and its
own report. All 32 given cases match, and nothing panicked. 100,000 relayed messages took 11 s,
20,000 campaigns 14 s, and three copies of a 50,000-sentence letter 27 s. I didn't change a mailbox
during a run.

### Bugs, worst first
"The letter" below is this, and three other addresses send it unchanged:

    Dear Senator,

    I urge you to support the Wetlands Protection Act. Marshes shield our towns from floods and
    filter the water that we drink. Please vote on S. 123 before the recess.

**1. One sender's repeats can reverse a campaign's printed letter.**
- Input: three addresses each send these five paragraphs once: "Dear Senator,", "Vote yes on:", "The
  Wetlands Protection Act.", "Vote no on:", "The Coastal Drilling Act." Eve sends them four times,
  with the two bills swapped.
- Right: the letter says yes to the wetlands, and Eve alone is queued with "Order:", as happens if
  she writes once. Repeats count as one sender (SPEC.md), and what one person wrote is never passed
  off as campaign text, however often they sent it (NOTES.md, rule 2).
- Seen: under "7 messages from 4 senders", the letter says "Vote yes on: The Coastal Drilling Act.
  Vote no on: The Wetlands Protection Act." The other three are queued as differing, and Eve has no
  entry. Likewise, 101 copies from Eve outvote 100 senders.

**2. A word that's struck out by a style sheet isn't queued.**
- Input: the letter as HTML, with `<style>.x{text-decoration:line-through}</style>` and
  `I urge you to <span class=x>support</span> the…`.
- Right: an entry that shows `[struck out: support]`. HTML is read as a mail program shows it, and
  every sentence that differs is queued (NOTES.md). The same style written inline gets an entry.
- Seen: "Reading queue: 0 entries". The writer passes for an unchanged supporter.

**3. Urgent terms miss some attachments' names.** README.md says that an entry is urgent if a term
matches an attachment's name, and so does rule 11. With `evict*` and `deportación` listed, each of
these should be urgent, and each gave "URGENT: 0 entries", with no "Damaged:" line.
- A PDF whose encoded name is folded over two lines. It's printed as `José evi� ction.pdf`. On one
  line, the same name is printed properly and is urgent.

      Content-Disposition: attachment;
       filename="=?utf-8?q?Jos=C3=A9_evi?=
       =?utf-8?q?ction.pdf?="

- A PDF with `filename="deportación.pdf"` in plain UTF-8. It's printed as `deportaci��n.pdf`.
- The letter, with a text/plain attachment named "eviction notice.txt" that says "You must leave by
  Friday." The sentence is queued, but the name is neither printed nor searched. The same goes for
  an attached .html or .eml file, while "eviction notice.pdf" is urgent.

**4. One sender's repeats can dissolve a short campaign.**
- Input: three addresses send "Please vote no on the Coastal Drilling Act this week." Eve sends it
  seven times, followed by "My father fished these waters for forty years and lost his boat after
  the last spill. We never saw a cent of the settlement and I want to know why."
- Right: one campaign of 4 senders, as when she sends it once or six times, since repeats count as
  one sender (SPEC.md and rule 4). NOTES.md's "a third of its messages" conflicts with those.
- Seen: "Campaigns: 0".

**5. A term that has an unlisted abbreviation misses its own exact text.**
- Input: the term `Dept. of Veterans Affairs`, and "I wrote to the Dept. of Veterans Affairs."
- Right: an urgent entry. That's one sentence, and punctuation between words doesn't matter
  (README.md). None of README.md's limits covers it.
- Seen: "URGENT: 0 entries", and two sentences, "I wrote to the Dept." and "of Veterans Affairs."
  `Sec. 8` misses "Sec. 8 was cut." too.

**6. A plea can be ranked as a signature because of the writer's address.**
- Input: `Heather Cole <heather@e.org>` adds "They Took The Kids Away Last Night." to the letter,
  and Bob adds "Thanks."
- Right: Heather comes first, as she does from hc@e.org. A signature begins with the writer's name
  (NOTES.md), and her name isn't in that sentence.
- Seen: she comes last, below "Thanks."

**7. Text that isn't struck out is shown as struck out.**
- Input: the letter as HTML, then
  `<p style='text-decoration:line-through'>Old.<p>My benefits <b>stopped</b>.`, with the term
  `benefit* stop*`. HTML lets `</p>` be left out.
- Right: only "Old." is struck out, and "My benefits stopped." is urgent.
- Seen: `[struck out: My benefits] [struck out: stopped][struck out: .]`, which isn't urgent. Text
  in `<span style='text-decoration:none;text-line-through:none'>` is shown as struck out too.

**8. Stray punctuation in Reply-To replaces the writer's name.**
- Input: `From: Ann Lee <noreply@civic.example>`, named as a relay, with a Reply-To of
  `ann@e.org, info@civic.example`, `"ann@e.org"` or `<ann@e.org>;`.
- Right: `Ann Lee <ann@e.org>`, since Reply-To has no name (README.md).
- Seen: `, info@civic.example <ann@e.org>`, `" <ann@e.org>` and `; <ann@e.org>`.

### Gaps for the owner to decide
I saw each of these, and each could hurt a user, though no rule clearly forbids it.
- If a site sends `Reply-To: ann@example.org, Civic <info@civic.example>`, the address in brackets
  counts. All of its writers are then one sender, in no campaign, despite `--relay`.
- `--relay a@x.example,b@y.example` is taken as one address that sent nothing, with no warning.
- Three people who write directly and again via a relay give "Senders: 3 direct". And an urgent
  relayed message with no Reply-To has a "See also" to a stranger. Both are open in NOTES.md.
- If three writers' HTML says "oppose" and their plain version still says "support", the sentence is
  "Added:". So there's no "Changed by" line, and they're counted under the supporting letter.
- Three commoner rewordings of a line push "oppose" off the "Changed by" lines, with no sign that
  there are more.
- An mbox that's cut short in a plain message's text isn't flagged. A message pasted into a body
  with its unescaped "From " line becomes a new one, and the writer's plea below it is put under the
  pasted sender's address.

These do what README.md says, and earlier tickets accepted them:
- With no entry or flag: `<please help me>` in HTML, a remote picture, a plea in a second Subject
  header, a Maildir's subfolder, "> half" at the start of a line, and a plea from three relatives.
- Not urgent: "We are being evicted" in place of "Families are being evicted", and "V.A." for `VA`.
- A false campaign: made-up Reply-To addresses via a relay, or a banner that `--ignore` doesn't name.
