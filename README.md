# Form Letter Sorter

Groups a legislative office's mail by shared campaign text, and brings forward the sentences that
each writer added. It prints each campaign's counts and common letter, and then a reading queue.

    stet build
    tmp/main testdata/sample.mbox

Building needs Python 3.11 or later and a C compiler. Keep the folder main.foreign beside the
program. For the sample, it prints:

```text
Mailbox: 6 messages from 5 senders
Campaigns: 1
In no campaign: 1 message from 1 sender
Reading queue: 3 entries

CAMPAIGN 1: 5 messages from 4 senders
  Subject: Save our wetlands
  | Dear Senator,
  | I urge you to support the Wetlands Protection Act.
  | Marshes shield our towns from floods.
  | Please vote on S. 123 before the recess.

READING QUEUE, most personal first

1. Bob Ruiz <bob@example.org>, campaign 1
  Message 2, Thu, 07 Jan 2027 09:31:00 -0500
  Added:    My mother's disability checks stopped in October, and we will lose our home next month.
  Added:    Can your office help us?

2. Eve Cole <eve@example.org>, no campaign
  Message 6, Thu, 07 Jan 2027 09:35:00 -0500
  Subject:  Capitol tour
  Wrote:    Dear Senator,
  Wrote:    May my class visit you in April?

3. Cy Park <cy@example.org>, campaign 1
  Message 4, Thu, 07 Jan 2027 09:33:00 -0500
  Changed:  I urge you to oppose the Wetlands Protection Act.
            I urge you to [-support-][+oppose+] the Wetlands Protection Act.
```

The mailbox is an mbox file or a Maildir folder. A campaign needs three senders, or as many as
`--min-senders N` says, from 2 up. Senders go by From, not Reply-To, so a site that sends everything
from one address is one sender. Signatures stay in the reading queue.

The exit code is 2 for a wrong option or a mailbox that can't be read, and 3 if the report can't be
written. Ten thousand messages take about two seconds. NOTES.md has the finer rules.

## Banners and footers
Mail gateways and campaign sites stamp the same text on unrelated messages, and the mail alone can't
tell that from a letter. Paste it from the mail into a UTF-8 file, and name the file:

    tmp/main --ignore stamps.txt inbox

The file is split into sentences, just as mail is. Those play no part in deciding which messages
belong together, and a message that has nothing else is in no campaign. Only grouping changes: such
a sentence is still in the common letter if more than half of the campaign's senders have it, and is
otherwise queued as usual.

A leading byte-order mark is skipped, and an empty file changes nothing. Repeat the option to name
several files. If one can't be read or isn't UTF-8, there's no report, and the exit code is 2.

**Stamped text that isn't named can merge, invent or hide campaigns, and only whole sentences
match.** Spacing and line wrapping don't matter, but case and punctuation do. So a stamp won't match
if it has each writer's name in it, or runs on from a signature with no full stop or blank line
between them. The report shows how the mail was split, with one sentence on each line.

## What's proved
Once the mail has been decoded and split into sentences, these hold however it's grouped, and
whatever `--ignore` names:
- Every sentence that isn't word for word in the common letter is in the reading queue, under its
  message's number and sender. So is a subject that isn't the campaign's. Ranking drops nothing.
- Apart from lines that writers fill in or reword, the common letter has exactly the sentences that
  more than half of the campaign's senders wrote. Each of its lines shows a blank, or was written
  word for word by at least two addresses.
- Each message is in exactly one campaign, or in none.
- A campaign's count of senders counts each address once, and is at least the minimum.
- A message is queued if it's in no campaign, or was flagged for an attachment or damage.

## What's only tested
Reading and decoding mail (the Python in src/), flagging what wasn't read, ignoring an address's
case, splitting sentences, choosing which messages belong together, the letter's order, subject and
blanks, telling a change from an addition or an omission, the queue's order, and the printed report.
So are reading `--ignore`'s files, and that mail is grouped as if their sentences weren't in it.

The mailbox can't be changed, since Python runs in a sandbox that may only read it, with no network.
