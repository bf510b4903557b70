# Notes

## Rules that must always hold
1. Every sentence that differs from the common letter reaches the reading queue, even if only one
   word changed or `--ignore` names it. So does every message that reorders the letter, or changes
   or drops any line of it, even if the letter has that line elsewhere. A message's parts are
   compared as one text, in which a sentence counts only in the first part that has it.
2. What only one sender wrote is never passed off as campaign text or shown under a campaign,
   however often they sent it.
3. No message is lost or counted twice: each is in one campaign, or in none.
4. Repeat messages from one address count as one sender. Sending a message again changes no
   campaign's letter or senders.
5. A message that's in no campaign, or that couldn't be read in full, reaches the reading queue.
6. The mailbox is never changed, and nothing is written beside it.
7. Messages are grouped exactly as they would be if the sentences that `--ignore` names weren't in
   them.
8. A "Changed by" count is exactly the number of that campaign's senders whose entries show that
   change, however often each wrote.
9. Every `--urgent` term that matches in a message is reported, on that message's entry or for its
   campaign's letter.
10. Every urgent entry comes before every other entry.
11. The list of terms hides nothing: whatever they are, the campaigns, their counts, the entries and
    all that they quote stay the same.
12. Reply-To plays no part unless the message's From is a relay that `--relay` names, and naming a
    relay that sent none of the mail changes nothing in the report.

## Other rules
- A message's address is the one in angle brackets in From, if there's one, whatever the name beside
  it says. Addresses are compared without case. All messages that have none count as one sender.
- Quote marks, angle brackets, commas, colons, semicolons and full stops alone aren't a name.
- A relayed message's Reply-To is read as From is, up to the first comma or semicolon after an
  address. A group's name, as in "Writers: a@b.org;", isn't the writer's. A Reply-To that breaks the
  decoder has no address, and a name that's only spaces is no name. One that is itself a relay is a
  sender like any other.
- In a `--relay` value, a tab, a line break or a no-break space is refused as a space is.
- Messages are numbered from 1, in an mbox's order or by a Maildir's file names. A Maildir's
  subfolders are separate mailboxes, and a file whose name begins with a dot isn't a message.
- Mail may arrive or be marked during a run. If a change could spoil the report, as when an mbox is
  rewritten or a message is removed before it's read, there's none, and the exit code is 2.
- A lock file counts however old it is. If the mbox is named by a link, one beside either name
  counts.
- In an mbox, a "From " line begins a message if it ends in an mbox's date. Above headers that
  include From, it's enough that it has one word, begins with an address or ends in a time. Any
  other is the writer's text.
- Spacing, line wrapping, ">" quote marks, curly quotes and the encoding of accents don't make a
  sentence differ. Case and other punctuation do. A ">" that begins a line is a quote mark if a
  space, a letter or another ">" follows, apart from the sign before an amount that README.md
  describes. Spaces beside Chinese or Japanese characters are dropped.
- A greeting or a closing is a sentence of its own. That's up to five words that begin a sentence
  and a line, and end a line with a comma or a colon, unless the next line begins in lower case.
- Plain text, HTML and forwarded messages with their subjects are read, and so is text outside a
  message's parts, apart from well-known notices about MIME. Any other attachment is only named.
- Spacing in an attachment's name is evened out, and a name that breaks the decoder is flagged as
  damage.
- HTML is read as a mail program shows it, apart from README.md's limits, and what's struck out is
  shown as `[struck out: not]`. A picture that's pasted in is named like an attachment. What looks
  like a tag begins with "<" and a letter, "/", "!" or "?". Only what begins with "<!--" is a
  comment.
- Of a plain and an HTML version, one is skipped only if the other has all of its sentences, whole
  and in order. Emphasis, bullets, quote marks and spelled-out links aren't a difference there.
- A message joins a campaign if it has more than half of the campaign's four-word phrases, apart
  from README.md's rule for short campaigns. If it fits several, it joins the best fit. Mail that's
  shuffled from a pool of sentences has no one letter, and comes out as many small campaigns.
- Which messages have a say in a short campaign's phrases depends on how many phrases there are. So
  the longest are left out in turn, until none is over twice as long as what most of the rest share.
  Text of under 3 phrases is never a campaign.
- A part of a bigger campaign's letter that's too short to join it is a campaign of its own if it
  has 20 phrases and is the bulk of a message from a third of its senders. Otherwise it's taken for
  a footer.
- A letter has the order that the most senders used. Ties go to the version with the fewest lines,
  and then to the earliest message. Someone who sent two orders counts for both.
- Each writer's version of a line that they fill in is queued. If they only reword it, a wording
  that several senders share may be shown with no blank, and is queued too. That wording gets no
  "Changed by" line, since it's the letter's own.
- A line that the letter repeats gets its "Changed by" lines once, where it first appears.
- A sentence replaces only one missing copy of a line. If several could replace it, the closest
  does, or else the earliest. The rest are "Changed:" too if they're new, and aren't shown if
  they're spare.
- In the queue's order, a sentence that `--ignore` names counts like any other, and an "Attached:"
  or "Damaged:" line counts as 25 words. Words that several people added are divided among them, and
  so is the same file or the same kind of damage. The urgent entries are ordered as the rest are.
- A signature counts as no words. It has a capital on every word, begins at a sentence that has a
  word of the writer's name or address, and stops at a word such as "my" or "help", or at a sentence
  that has no number in it.
- For urgent terms, an accent or a vowel sign is a part of its letter, and "ß" is "ss". Korean and
  full-width Latin letters come in runs, like any others.
- `--ignore` names sentences, so a subject or an attachment's name with the same text still matches.
  So does a rewording of a named line, since the line that it replaces matches nothing.
- A "___" that writers typed is punctuation, and a phrase matches across it. In a letter, it's a
  blank only in a line that writers fill in or reword.
- An attachment that has no name is searched by what's printed for it, such as "application/pdf".
- Of several faulty terms, only the first is reported. Skipped lines count in its line number.
