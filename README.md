# Form Letter Sorter

A legislative office gets thousands of nearly identical emails, and a personal plea for help can be
buried in one of them. This command groups a mailbox into campaigns by the text that its messages
share. It prints each campaign's counts and common letter, and then a reading queue of what each
writer added or changed. So staff can read each letter once, and then read only what's personal.

## Running it
To build it you need Stet, Python 3.11 or later and a C compiler. Run these in the project's folder:

    stet build
    tmp/main testdata/sample.mbox

The second command sorts a sample mailbox, and prints this report:

```text
Mailbox: 6 messages from 5 senders
Campaigns: 1
In no campaign: 1 message from 1 sender
Reading queue: 3 entries

CAMPAIGN 1: 5 messages from 4 senders
  Subject: Save our wetlands
  | Dear Senator,
  | I urge you to support the Wetlands Protection Act.
  | Marshes shield our towns from floods.
  | Please vote on S. 123 before the recess.

READING QUEUE, most personal first

1. Bob Ruiz <bob@example.org>, campaign 1
  Message 2, Thu, 07 Jan 2027 09:31:00 -0500
  Added:    My mother's disability checks stopped in October, and we will lose our home next month.
  Added:    Can your office help us?

2. Eve Cole <eve@example.org>, no campaign
  Message 6, Thu, 07 Jan 2027 09:35:00 -0500
  Subject:  Capitol tour
  Wrote:    Dear Senator,
  Wrote:    May my class visit you in April?

3. Cy Park <cy@example.org>, campaign 1
  Message 4, Thu, 07 Jan 2027 09:33:00 -0500
  Changed:  I urge you to oppose the Wetlands Protection Act.
            I urge you to [-support-][+oppose+] the Wetlands Protection Act.
```

To sort your own mail, name an mbox file or a Maildir folder in place of the sample. It can't be a
pipe. If you move the program, keep the folder main.foreign beside it.

The exit code is 0 if the report was printed, 2 for a wrong option or a mailbox that can't be read,
and 3 if the report can't be written.

## Options
- `--min-senders N` sets how many senders a campaign needs, from 2 up. The default is 3.
- `--urgent FILE` names a list of words and phrases, and puts the entries that have them first.
- `--relay ADDRESS` names a campaign site that sends mail for its writers, so that each is counted.
- `--ignore FILE` names text, such as a banner or a footer, that shouldn't decide the grouping.

The last three can be repeated, and each has a section below.

## Reading the report
The report begins with the mailbox's totals. A sender is the address in From, unless that's a site
that `--relay` names, and repeat messages from one address count as one sender.

The campaigns come next, starting with the one that has the most senders. Under a campaign:
- `Senders:` says how many wrote directly, and how many via each site that `--relay` names.
- `Subject:` gives the subject that most of its senders used.
- `|` begins each line of the common letter. A `___` is a blank that writers fill in.
- `Changed by` counts the senders who made the same change to a line, which may reverse its meaning.

The reading queue comes last. It has the messages that differ from their campaign's letter, that
have an attachment or damage, or that are in no campaign. Those with the most of their writer's own
words come first. In an entry:
- `Message` gives the message's number in the mailbox, and its date. One sender's repeats share an
  entry if there's the same to read in each.
- `Urgent:` lists the terms that matched, and `See also:` points to that sender's other messages.
- `Subject:` gives a subject that isn't the campaign's.
- `Added:` quotes a sentence that isn't in the letter. A signature is quoted too.
- `Changed:` quotes a rewording of one of the letter's lines. The line below it marks what was
  `[-removed-]` and `[+added+]`.
- `Wrote:` quotes each sentence of a message that's in no campaign.
- `Left out:` quotes a line of the letter that the message lacks.
- `Order:` says that the message has the letter's lines in another order.
- `Attached:` names an attachment. Every part that has a name gets this line, even if it's inline or
  its text is read too.
- `Damaged:` says why the message couldn't be read in full, so that you can open the original.

## Urgent pleas (`--urgent`)
The queue ranks by length, and pleas are often short. To put them first, list the words and phrases
that mean casework in a UTF-8 file, one on each line. Here's a list to start from:

```text
# Casework
evict*
foreclos*
deport*
passport*
benefit* stop*
Social Security
VA
jail
insulin
```

Its `VA` is meant for Veterans Affairs, but also matches Virginia addresses, as in a signature's
"Richmond, VA 23219". Save the list as terms.txt, and name it along with your mailbox:

    tmp/main --urgent terms.txt inbox

Lines are trimmed, and skipped if they're empty or begin with "#". The option can be repeated, and
its files are read as `--ignore`'s are. Of terms with the same words and stars, the first is kept.
If a term has no word, or a "*" anywhere but at a word's end, there's no report, the exit code is 2,
and the error gives the place, as in `terms.txt:3`.

A word is a run of letters and digits, or one Chinese or Japanese character. A term matches if its
words come whole and one after another, whatever their case, the encoding of their accents, and the
spaces or punctuation between them. So `VA` matches "the va's clinic" and not "Nevada". A starred
word matches any word that begins with it.

An entry is urgent if a term matches its "Subject:", an "Added:", "Wrote:" or "Changed:" sentence,
or an attachment's name. Urgent entries come first, and show their terms. "See also" gives the first
five of the sender's other messages, queued or not, if the sender has an address:

```text
  Urgent:   evict*, VA
  See also: messages 2, 3, 5, 8, 9 and 2 more
```

An overview follows the summary. It counts each term's senders, so that a noisy term stands out, and
lists the campaigns whose letter or subject matches. **Read those letters:** a family's plea can
become a campaign, and a match in a letter queues no message.

```text
URGENT: 3 entries from 2 senders
  evict*: 2 senders
  VA: 1 sender
  Letter of campaign 2: jail, insulin
```

**An entry that isn't urgent may still be a plea.**
- Only the listed words match. Synonyms and misspellings don't, nor other endings without a star.
  `VA` misses "V.A.", `deportación` misses "deportacion", and `benefit* stop*` misses "benefits have
  stopped". Meaning plays no part, so "I was never evicted" matches too.
- A hyphen, even an invisible one, cuts a word in two. In Thai and other scripts that have no
  spaces, apart from Chinese and Japanese, a whole run is one word. Turkish "İ" and "ı" aren't "i"
  and "I" in another case, so list both spellings.
- A phrase has to be within one sentence, subject or attachment's name, and can't cross a letter's
  blank. A sentence that `--ignore` names matches nothing, and what's in an attachment that's only
  named isn't searched.
- In a "Changed:" sentence, a term doesn't count if it also matches the line that's replaced, or a
  campaign about evictions would flood the top. So if "Families are being evicted" becomes "We are
  being evicted", that entry isn't urgent for `evict*`, which is only listed for the letter.

## Campaign sites (`--relay`)
Many sites send all mail from their own address, with the writer's in Reply-To, so that it looks
like one sender's. To count the writers, name each such site's address:

    tmp/main --relay noreply@civic.example --relay act@green.example inbox

Case doesn't matter, and naming a relay again changes nothing. If a value has no "@", or has a space
or an angle bracket, there's no report, and the exit code is 2.

A message comes via a relay if that's the whole address in its From, and all other mail is direct. A
relayed message's sender is the first address in its Reply-To. Its name is that address's own if it
has one, and otherwise From's. Grouping and the whole report go by these senders. If Reply-To is
missing or has no address, the name and address stay From's. A relay's messages of that kind count
as one sender's, so their "See also" may point to strangers.

**A named relay's Reply-To is taken on trust.** The site, or anyone who puts its address in From,
can make up writers and so a campaign, or write under someone else's address.

A campaign that has any relayed mail splits its senders by how their mail came:

```text
CAMPAIGN 1: 6 messages from 6 senders
  Senders: 2 direct, 3 via noreply@civic.example, 1 via act@green.example
```

The relays are in the order first named, and a part whose count is 0 is left out. Someone whose mail
came in several ways counts once, by their lowest-numbered message in that campaign, so the parts
add up to the heading's count.

## Banners and footers (`--ignore`)
Mail gateways and campaign sites stamp the same text on unrelated messages, and the mail alone can't
tell that from a letter. Paste it from the mail into a UTF-8 file, and name the file:

    tmp/main --ignore stamps.txt inbox

The file is split into sentences, just as mail is. Those play no part in deciding which messages
belong together, and a message that has nothing else is in no campaign. Only grouping changes: such
a sentence is still in the common letter if more than half of the campaign's senders have it, and is
otherwise queued as usual.

A leading byte-order mark is skipped, and an empty file changes nothing. Repeat the option to name
several files. If one can't be read or isn't UTF-8, there's no report, and the exit code is 2.

**Stamped text that isn't named can merge, invent or hide campaigns, and only whole sentences
match.** Spacing and line wrapping don't matter, but case and punctuation do. So a stamp won't match
if it has each writer's name in it, or runs on from a signature with no full stop or blank line
between them. The report shows how the mail was split, with one sentence on each line.

## What's proved
Stet's prover has checked that the statements below hold for any mail, and not just for examples.

The proofs start from the mail that Python has decoded. They take as given that the options are read
and passed on, that text is split into sentences and words, and that spacing, case and accents are
evened out. They hold however the mail is grouped, and don't rule out a crash.

These are proved all the way to what's printed, on any run that sorts a mailbox and exits with 0:
- Every sentence of a message is printed, either in its campaign's common letter or in a queue entry
  that has the message's number and sender. So is its subject. Control characters are replaced.
- A message has an entry if it's in no campaign, or was flagged for an attachment or damage, and the
  entry shows each flag.
- A message has an entry if its parts, taken as one text, have fewer copies of any line than the
  printed letter does.
- A message that has the printed letter's lines in another order has an entry that says so.
- Every urgent term that matches in a message is on its entry's "Urgent:" line, or is listed for its
  campaign's letter. That's proved for the subject, the sentences that `--ignore` doesn't name, and
  the names on "Attached:" lines.
- Every entry that has an "Urgent:" line comes before every entry that has none.

The rest are proved of what the program works out. How that's printed is only tested.

These are about senders:
- A message is relayed exactly if From's address is a named relay's. Its sender is Reply-To's
  address if it's relayed and has one, and otherwise From's.
- The name and address in a direct message's Reply-To play no part.
- Naming a relay that sent none of the mail changes nothing in the report.

These are about campaigns:
- Each message is in exactly one campaign, or in none.
- A campaign's count of senders has each address once, whatever its case, and is at least the
  minimum.
- The counts for a "Senders:" line have each sender once, by how their first message in the campaign
  came, and add up to its count of senders.
- The campaigns have the same messages as they would if the sentences that `--ignore` names weren't
  in the mail.

These are about common letters:
- Apart from lines that writers fill in or reword, the letter has exactly the sentences that more
  than half of the campaign's senders wrote. Only those are left out of the queue.
- At least two addresses wrote each line: word for word, or else all of it that's around its blanks.
  At least two sent the letter's subject. **The order of the lines, and how often each appears,
  aren't proved.**
- A message's entry has each line that it's short of, as changed or as left out.
- A "Changed by" count is exactly the number of the campaign's senders whose entries have that
  change, and is at least the minimum. The change is never a sentence that only one of them wrote.

These are about urgent terms:
- An entry has exactly the terms that match what it shows, by the rules under "Urgent pleas".
- Whatever the terms, the queue has the same entries, each with the same messages and the same text
  to read.

## What's only tested
Nothing in this list is proved. It's tested on chosen and generated mail, and "Limits" has the known
exceptions.
- The Python in src/ finds every message, its sender's address, its text and its attachments' names,
  and flags what wasn't read. test/decoding.py draws 3,000 messages with HTML, alternatives,
  forwards, character sets and damage, and reads them as a Maildir and as four kinds of mbox.
  test/changing.py locks and changes a mailbox during a run.
- Splitting sentences and evening out their spelling loses no text, and line wrapping changes no
  sentence.
- The right messages are grouped together, including by the rule for short campaigns. The proofs
  would hold even if no campaign were found.
- Sending a message again changes no campaign's letter or senders.
- The options, `--ignore`'s files and `--urgent`'s lists are read and passed on.
- Reply-To is read, a fault in it spoils nothing else, and a relayed message gets the right name.
  test/senders.py draws 3,000 From headers and Reply-To lists.
- The right campaigns get a "Senders:" line, in the form shown above, and a sender's first message
  is their lowest-numbered one.
- An urgent term's words are split as described, and case and the encoding of accents don't matter.
- "See also", the overview's counts and the order of terms are right, and a list changes nothing
  else that's printed. test/urgent.py checks that 500 terms no more than double the time for 30,000
  messages.
- A letter gets the right order, subject and blanks. A change is told from an addition or an
  omission, and every missing copy is shown.
- After urgency, the most personal entries come first. test/ranking.py mixes pleas with routine
  mail, and expects every plea above the rest.
- No "Changed by" line is missing, and the right three are chosen, ordered and printed.
- A message's sentences are kept in the order written and with their repeats. The proofs about order
  and copies rely on that.
- The report prints the right counts and campaign numbers, and has nothing extra.

## What's checked at run time
The mailbox can't be changed, and nothing can be written beside it, since Python runs in a sandbox
that may only read, with no network.

## Limits
Some mail is misread:
- Style sheets, hidden text, struck-out paragraphs and `</br>` can be misread in HTML, so a change
  can go unqueued.
- In HTML, what looks like a tag is the writer's text if another "<" comes before its ">". A "<"
  inside a quoted attribute value doesn't count, and comments, scripts and styles stay hidden. So
  `<a thousand a month :->` is still taken for a tag, and a real tag that lacks its ">" is shown.
- Link addresses, remote pictures, other text between "<" and ">" in HTML, a second Subject header
  and a Maildir's subfolders aren't read or flagged.
- Text with no declared character set can be garbled, with no "Damaged:" line.
- An mbox that's cut short isn't flagged either. Unusual separators or bare CRs make it one message,
  and a "From " line that's pasted into a message can start another.

Some sentences are split wrongly:
- An abbreviation such as "Dept." ends a sentence, so the term `Dept. of Veterans Affairs` misses
  its own text.
- A greeting runs into the line below it if that begins in lower case.
- A wrap that leaves "As a voter," alone on a line looks like a greeting, and may cut that sentence
  in two.
- A single ">" that begins a line, followed by a space and then a digit or "$", is the writer's
  text, unless the line directly above or below also begins with ">". So a wrap still loses the sign
  in "> half", or one that's in or next to a quote, or next to an mbox's ">From". And a one-line
  quote that begins with an amount keeps its mark, so it differs from the letter.

Some campaigns are false, or are missed:
- Brief personal letters can make a campaign of their courtesies alone, though what else they say is
  still queued. Naming the courtesies with `--ignore` prevents that, but can leave a very short
  letter with no campaign.
- Text from enough addresses can be a campaign, even if it's one family's plea. Read small
  campaigns' letters, list its likely words with `--urgent`, or raise `--min-senders`.
- Very short mail, and mail from a site with one address that `--relay` doesn't name, is queued and
  not counted as a campaign.
- `--relay` takes no comma-separated list, and reads one as a single address. Repeat the option.

The report can mislead:
- A message's parts are compared as one text, in which a sentence counts only in the first part that
  has it. So there's no entry if the plain version has the whole letter, and only the HTML one drops
  a line or turns it into another of the letter's lines. And a letter that's cut into two parts gets
  a "Left out:" for a line that it has in both.
- Lines that are alike can be mixed up, doubled or wrongly "Left out:", and a plea that resembles
  one can miss being urgent.
- A line that has no majority may show a minority's wording, and a line's fourth shared change gets
  no "Changed by".
- A plea with a capital on every word can rank as a signature.

A run can stop or stall:
- A broken link in a Maildir stops the run.
- A fill-in line of 375,000 words takes about two minutes.

## Fine points
NOTES.md has the rules that must always hold, and those that are finer still.

### Changes that many senders made
A campaign's count includes those who reworded its letter, even to say the opposite. So a change
that at least the minimum number of its senders made, word for word, is counted below the letter:

```text
  Changed by 49 senders: I urge you to [-support-][+oppose+] the Wetlands Protection Act.
```

Filling in a blank is a change too. Each line of the letter gets at most three: most senders first,
with ties going to the earliest message. Only what the queue shows as "Changed:" is counted, and a
sentence that has under half of its words in common with the line is "Added:" there.

### Lines in another order
Swapping two lines can reverse a letter too, so a message that has the printed letter's lines in
another order is queued, with this line:

```text
  Order:    differs from the letter (open the original)
```

Only the lines that the message has word for word are compared. A line's first copies in the message
and the letter are paired, then its second copies, and so on. If a message's plain and HTML versions
both have a line, the first version counts. In the queue's order this is one word, divided among all
senders whose entries have it.

### Lines that a letter repeats
Each copy of a line counts, as when a letter says "Please vote yes." after two of its bills. A
missing copy is "Changed:" if a new sentence, or a spare copy of another line, has at least half of
its words in common with it, and is otherwise "Left out:". Other spare copies aren't shown.

### Short campaigns
Mail is grouped by its four-word phrases, and a greeting, thanks and closing can be most of a short
letter's. So shared text of under 20 phrases has a stricter rule. A message that's more than twice
as long, in phrases before its signature, has no say in the campaign's phrases, and joins only if it
has them all. And the text has to be at least half of a message from a third of the senders who
join, or there's no campaign. That has limits:
- **Short messages can still be grouped by their courtesies,** even if they're on different
  subjects. So they can swell a short campaign, or hide one that they outnumber.
- A long message that rewords a short letter is in no campaign, so it's queued in full.
- A letter of 20 phrases or more has no such rule, so if courtesies are over half of it, personal
  mail that has them joins it.

### Mail that's being delivered
If another program has a write lock on the mbox when a run starts, by fcntl or flock, or the mbox's
name plus ".lock" exists, there's no report and the exit code is 2. The error says "locked", and
names any lock file. Mail that arrives later is read whole or left for the next run.

**A writer that takes no lock can go unnoticed,** and its half-written message is read as it stands.

### Speed
Ten thousand messages take two or three seconds. Mail that's shuffled from a pool of sentences slows
down as it grows, to about 15 seconds for 30,000.

## Working on the code
The command is src/main.stet, and mail passes through these files in src/:
1. mail_reader.py reads and decodes the mailbox, with the Python files beside it.
2. messages.stet finds each message's sender, and sentences.stet splits its text.
3. campaigns.stet sorts the messages, as grouping.stet decides by the rules in templates.stet.
4. letters.stet rebuilds each campaign's letter, and alignment.stet compares each message with it.
5. reading_queue.stet decides what to read, and ranking.stet and urgency.stet put that in order.
6. report.stet writes the report.

A module's tests are beside it, those of the whole command are in src/end_to_end/, and the scripts
in test/ run the built program. To check a change, run `stet prove --thorough` and then
`stet test --thorough --scripts`.
