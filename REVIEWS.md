# Reviews
Each review describes the program at the commit that it names. Bugs 1, 3, 4, 8, 9 and 11 have since
been fixed, and so has bug 10, apart from short messages that share their courtesies.

## 2027-01-08, at 29040ce
I ran the built program on relayed mail with odd Reply-To headers and `--relay` values, one sender's
repeats, ties, blanks, urgent terms with `--ignore` and attachments, HTML, alternatives, forwards,
character sets, a CRLF mbox, one that's cut short, one inside a message, a linked Maildir, and its
own report. All 32 given cases match, and nothing panicked. 100,000 relayed messages took 11 s,
20,000 campaigns 14 s, and three copies of a 50,000-sentence letter 27 s. I didn't change a mailbox
during a run.

### Bugs, worst first
"The letter" below is this, and three other addresses send it unchanged:

    Dear Senator,

    I urge you to support the Wetlands Protection Act. Marshes shield our towns from floods and
    filter the water that we drink. Please vote on S. 123 before the recess.

**1. One sender's repeats can reverse a campaign's printed letter.**
- Input: three addresses each send these five paragraphs once: "Dear Senator,", "Vote yes on:", "The
  Wetlands Protection Act.", "Vote no on:", "The Coastal Drilling Act." Eve sends them four times,
  with the two bills swapped.
- Right: the letter says yes to the wetlands, and Eve alone is queued with "Order:", as happens if
  she writes once. Repeats count as one sender (SPEC.md), and what one person wrote is never passed
  off as campaign text, however often they sent it (NOTES.md, rule 2).
- Seen: under "7 messages from 4 senders", the letter says "Vote yes on: The Coastal Drilling Act.
  Vote no on: The Wetlands Protection Act." The other three are queued as differing, and Eve has no
  entry. Likewise, 101 copies from Eve outvote 100 senders.

**2. A word that's struck out by a style sheet isn't queued.**
- Input: the letter as HTML, with `<style>.x{text-decoration:line-through}</style>` and
  `I urge you to <span class=x>support</span> the…`.
- Right: an entry that shows `[struck out: support]`. HTML is read as a mail program shows it, and
  every sentence that differs is queued (NOTES.md). The same style written inline gets an entry.
- Seen: "Reading queue: 0 entries". The writer passes for an unchanged supporter.

**3. Urgent terms miss some attachments' names.** README.md says that an entry is urgent if a term
matches an attachment's name, and so does rule 11. With `evict*` and `deportación` listed, each of
these should be urgent, and each gave "URGENT: 0 entries", with no "Damaged:" line.
- A PDF whose encoded name is folded over two lines. It's printed as `José evi� ction.pdf`. On one
  line, the same name is printed properly and is urgent.

      Content-Disposition: attachment;
       filename="=?utf-8?q?Jos=C3=A9_evi?=
       =?utf-8?q?ction.pdf?="

- A PDF with `filename="deportación.pdf"` in plain UTF-8. It's printed as `deportaci��n.pdf`.
- The letter, with a text/plain attachment named "eviction notice.txt" that says "You must leave by
  Friday." The sentence is queued, but the name is neither printed nor searched. The same goes for
  an attached .html or .eml file, while "eviction notice.pdf" is urgent.

**4. One sender's repeats can dissolve a short campaign.**
- Input: three addresses send "Please vote no on the Coastal Drilling Act this week." Eve sends it
  seven times, followed by "My father fished these waters for forty years and lost his boat after
  the last spill. We never saw a cent of the settlement and I want to know why."
- Right: one campaign of 4 senders, as when she sends it once or six times, since repeats count as
  one sender (SPEC.md and rule 4). NOTES.md's "a third of its messages" conflicts with those.
- Seen: "Campaigns: 0".

**5. A term that has an unlisted abbreviation misses its own exact text.**
- Input: the term `Dept. of Veterans Affairs`, and "I wrote to the Dept. of Veterans Affairs."
- Right: an urgent entry. That's one sentence, and punctuation between words doesn't matter
  (README.md). None of README.md's limits covers it.
- Seen: "URGENT: 0 entries", and two sentences, "I wrote to the Dept." and "of Veterans Affairs."
  `Sec. 8` misses "Sec. 8 was cut." too.

**6. A plea can be ranked as a signature because of the writer's address.**
- Input: `Heather Cole <heather@e.org>` adds "They Took The Kids Away Last Night." to the letter,
  and Bob adds "Thanks."
- Right: Heather comes first, as she does from hc@e.org. A signature begins with the writer's name
  (NOTES.md), and her name isn't in that sentence.
- Seen: she comes last, below "Thanks."

**7. Text that isn't struck out is shown as struck out.**
- Input: the letter as HTML, then
  `<p style='text-decoration:line-through'>Old.<p>My benefits <b>stopped</b>.`, with the term
  `benefit* stop*`. HTML lets `</p>` be left out.
- Right: only "Old." is struck out, and "My benefits stopped." is urgent.
- Seen: `[struck out: My benefits] [struck out: stopped][struck out: .]`, which isn't urgent. Text
  in `<span style='text-decoration:none;text-line-through:none'>` is shown as struck out too.

**8. Stray punctuation in Reply-To replaces the writer's name.**
- Input: `From: Ann Lee <noreply@civic.example>`, named as a relay, with a Reply-To of
  `ann@e.org, info@civic.example`, `"ann@e.org"` or `<ann@e.org>;`.
- Right: `Ann Lee <ann@e.org>`, since Reply-To has no name (README.md).
- Seen: `, info@civic.example <ann@e.org>`, `" <ann@e.org>` and `; <ann@e.org>`.

### Gaps for the owner to decide
I saw each of these, and each could hurt a user, though no rule clearly forbids it.
- If a site sends `Reply-To: ann@example.org, Civic <info@civic.example>`, the address in brackets
  counts. All of its writers are then one sender, in no campaign, despite `--relay`.
- `--relay a@x.example,b@y.example` is taken as one address that sent nothing, with no warning.
- Three people who write directly and again via a relay give "Senders: 3 direct". And an urgent
  relayed message with no Reply-To has a "See also" to a stranger. Both are open in NOTES.md.
- If three writers' HTML says "oppose" and their plain version still says "support", the sentence is
  "Added:". So there's no "Changed by" line, and they're counted under the supporting letter.
- Three commoner rewordings of a line push "oppose" off the "Changed by" lines, with no sign that
  there are more.
- An mbox that's cut short in a plain message's text isn't flagged. A message pasted into a body
  with its unescaped "From " line becomes a new one, and the writer's plea below it is put under the
  pasted sender's address.

These do what README.md says, and earlier tickets accepted them:
- With no entry or flag: `<please help me>` in HTML, a remote picture, a plea in a second Subject
  header, a Maildir's subfolder, "> half" at the start of a line, and a plea from three relatives.
- Not urgent: "We are being evicted" in place of "Families are being evicted", and "V.A." for `VA`.
- A false campaign: made-up Reply-To addresses via a relay, or a banner that `--ignore` doesn't name.

## 2027-01-08, a second review, at e82068d
I looked where the first review didn't: letters that repeat a line or have several blanks, short
campaigns among personal mail, a mailbox that changes during a run, links and odd files inside a
Maildir, odd From headers, hidden HTML and mislabeled text. 150 drawn mailboxes of known, longer
campaigns gave the right counts, each in two orders, and nothing panicked. Marking thousands of a
Maildir's 30,000 messages during a run lost none. 300,000 messages of 30 sentences took 61 s, and
three that each had the same 2 MB of base64 pasted in took 39 s.

### Bugs, worst first
The numbers go on from the first review's, and "the letter" is the same.

**9. A reversed vote isn't queued if the letter has both sentences elsewhere.**
- Input: 51 addresses send this, and 49 more change its last word to "no":

      The Wetlands Act comes up on Monday. Please vote yes. The Drilling Act comes up on Tuesday.
      Please vote no. The Harbors Act comes up on Friday. Please vote yes.

- Right: 49 entries. A sentence that differs is queued even if only one word changed (SPEC.md and
  rule 1), and so is a message that leaves out a line (NOTES.md).
- Seen: "Reading queue: 0 entries", and no "Changed by" line. All 100 senders are counted under a
  letter that says yes to the Harbors Act. Three senders and one who changes the word show it too,
  and one who deletes the last sentence gets no entry either.

**10. Ordinary courtesies in personal mail swell a short campaign, or erase it.**
- Input: every message is "Dear Senator,", a body, "Thank you for your time and attention." and
  "Sincerely,", as four paragraphs. Five addresses' body is "Please vote no on the Coastal Drilling
  Act." 200 others each have five sentences of their own, of 14 drawn words each.
- Right: a campaign of 5, and 200 messages in none, which is what each lot gives alone. The 200 say
  nothing about drilling, and NOTES.md says that short shared text is a campaign only if it's the
  bulk of a third of its messages, "so that courtesies seldom are".
- Seen: "CAMPAIGN 1: 205 messages from 205 senders". Its letter is only the three courtesies.
- With the body "Please oppose the drilling bill.", 50 identical letters are a campaign alone, but
  beside 101 of the personal ones there's "Campaigns: 0". And five of those, with four that say
  "Please fund our rural hospitals.", are 9 senders under the drilling letter.
- README.md's warning is about stamped text, and these are the writers' own. Naming them with
  `--ignore` mends the first case, but leaves the last with no campaign.

**11. An mbox that's being written gives a report that lacks mail, with no warning.**
- Input: an mbox has 30,000 copies of the letter. A program that's delivering Eve's message holds an
  fcntl lock and a .lock file, and has written as far as the letter's end when the run starts. 0.7 s
  into the 2.5 s run, it writes the rest: "We are being evicted."
- Right: Eve's plea is queued, or her message is left for the next run, or there's no report. Mail
  may arrive during a run, and a change that could spoil the report gives exit code 2 (NOTES.md).
- Seen: exit code 0, "30,001 messages" and "Reading queue: 0 entries". She's counted as having added
  nothing.
- Likewise, a program that's rewriting the 30,000 in place, under an fcntl lock, has written two
  thirds of them when the run starts, and the rest 0.6 s later. The report has 20,031 messages, and
  the exit code is 0.

**12. Of two fill-in lines that share four words, one is printed twice and the other is lost.**
- Input: three writers send the letter and then this, with Troy, Rome and Olean for their towns:
  "Here in the town of Troy we need clean water. Many families in the town of Troy face eviction
  after each flood." The term is `evict*`.
- Right: the letter has both lines, each with a blank, and the term is listed for the letter. That's
  what happens without the second "the town of".
- Seen: the letter has "Here in the town of ___ we need clean water." twice, which nobody wrote, and
  nothing about eviction. The second line is each writer's "Added:", so all of them are urgent.

**13. An added plea isn't urgent if it resembles a line that the writer has already filled in.**
- Input: four writers send the letter and "Too many families are being evicted in Troy.", each with
  their own town. Di keeps that line, and adds "We are being evicted in May." The term is `evict*`.
- Right: her sentence is "Added:" and urgent, as it is when all four towns are Troy. README.md's
  exception is for a sentence that replaces a line, and hers replaces none.
- Seen: "URGENT: 0 entries". Both of her sentences are shown as changes of that one line.

**14. A change is put down to the wrong line when two lines are alike.**
- Input: four addresses send the letter and "Please vote yes on S. 10. Please vote no on S. 20."
  Three more swap "yes" and "no".
- Right: each line gets a "Changed by 3 senders", the second `Please vote [-no-][+yes+] on S. 20.`
- Seen: the second is `Please vote yes on S. [-10-][+20+].`, as if they'd changed the bill's number.
  Each entry changes the first line twice, and has "Left out: Please vote no on S. 20."

**15. Two more kinds of HTML aren't read as a mail program shows them,** which NOTES.md requires.
- Three addresses send the letter and "Do not cut the fund." Eve's HTML has
  `Do <span style='display:none'>not </span>cut the fund.` That reads "Do cut the fund.", and should
  be queued. Seen: "Reading queue: 0 entries". The `hidden` attribute does the same.
- `My benefits</br>stopped.` should be urgent for `benefit* stop*`, as it is with `<br>`, since HTML
  takes both for a line break. Seen: "My benefitsstopped.", which isn't urgent.

Bug 6 has a second form, which needs no help from the address. `Will Cole <wc@e.org>` adds "They
Will Evict Us On Friday." and ranks below "Thanks.", though it doesn't begin with his name.

### Gaps for the owner to decide
- Two writers say "I do want the new pipeline built in our county.", and three say "do not", "never"
  and "don't". The letter shows "I do want", with no blank and no "Changed by" line. NOTES.md allows
  that, and all five are queued, but the letter says the opposite of what most of them wrote.
- A writer who deletes "I urge you to support…" only from the HTML version gets no entry.
- Text with no declared character set can be garbled, and so miss its terms, with no "Damaged:"
  line. I saw that for a UTF-16 .txt attachment with a byte-order mark, KOI8-R, ISO-2022-JP, and
  UTF-8 with one stray byte ("deportaciÃ³n"). One "①" garbles all of a Shift_JIS message's Japanese,
  though that's flagged.
- One dangling link in a Maildir stops the run with "a message was removed meanwhile, so try again",
  which can't help. A link to a readable message outside it gives "permission denied". Neither names
  the file.
- An mbox whose lines end in a bare CR is read as one empty message, with exit code 0.
