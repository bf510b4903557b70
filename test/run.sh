#!/bin/sh
# Runs the built program, $PROGRAM, on real files, in an empty folder.
set -eu

# Expects the exit code 2, no report, and an error that has this text.
expect_refusal() {
  text=$1
  shift
  code=0
  "$PROGRAM" "$@" > out 2> err || code=$?
  if [ "$code" != 2 ] || [ -s out ] || ! grep -qF -- "$text" err; then
    echo "$*: expected '$text', but got exit code $code: $(cat err)"
    exit 1
  fi
}

expect_line() {
  grep -qxF -- "$1" out || { echo "expected '$1' in: $(cat out)"; exit 1; }
}

printf 'From x Thu Jan  7 09:30:00 2027\nFrom: ann@example.org\n\nPlease help.\n' > inbox
cp inbox original
"$PROGRAM" inbox > out
expect_line 'Mailbox: 1 message from 1 sender'
cmp inbox original

mkdir -p maildir/cur maildir/new
tail -n +2 inbox > maildir/new/1
"$PROGRAM" maildir | cmp - out
test -f maildir/new/1

# A path means what it does to other commands.
mkdir -p '~' elsewhere
cp inbox '~/inbox'
ln -s ../maildir elsewhere/link
"$PROGRAM" '~/inbox' | cmp - out
"$PROGRAM" elsewhere/link/../inbox | cmp - out
"$PROGRAM" elsewhere/link/../maildir | cmp - out

# Two files are two messages, even if their names differ only by their folders and flags.
printf 'From: bob@example.org\n\nHelp me too.\n' > maildir/cur/1:2,S
"$PROGRAM" maildir > out
expect_line '  Wrote:    Please help.'
expect_line '  Wrote:    Help me too.'

# Neither a file whose name begins with a dot nor one in tmp is a message.
support='I urge you to support the Wetlands Protection Act.'
marshes='Marshes shield our towns from floods and filter the water that we drink.'
drained='Half of our wetlands have already been drained or paved.'
letter="$support $marshes $drained"
mkdir -p wetlands/cur wetlands/new wetlands/tmp
printf 'From: Ann <ann@example.org>\n\n%s\n' "$letter" > wetlands/new/1
printf 'From: Bob <bob@example.org>\n\n%s My well went dry.\n' "$letter" > wetlands/cur/2:2,S
printf 'From: Cy <cy@example.org>\n\n%s\n' "$letter" > wetlands/new/3
printf 'From: Dee <dee@example.org>\n\n%s\n' "$letter" > wetlands/new/.hidden
printf 'From: Eve <eve@example.org>\n\n%s\n' "$letter" > wetlands/tmp/4
"$PROGRAM" wetlands > out
diff - out <<END
Mailbox: 3 messages from 3 senders
Campaigns: 1
In no campaign: 0 messages from 0 senders
Reading queue: 1 entry

CAMPAIGN 1: 3 messages from 3 senders
  | $support
  | $marshes
  | $drained

READING QUEUE, most personal first

1. Bob <bob@example.org>, campaign 1
  Message 2, undated
  Added:    My well went dry.
END

# One of a Maildir's messages isn't a mailbox by itself.
expect_refusal "isn't an mbox file" wetlands/new/1

# Unclosed tags neither stall the run nor hide what follows them.
{
  printf 'From x Thu Jan  7 09:30:00 2027\nContent-Type: text/html\n\n'
  yes '<a ' | head -n 50000
  printf '\nPlease help.\n'
} > unclosed
timeout 60 "$PROGRAM" unclosed > out
expect_line '  Wrote:    Please help.'

# A message that breaks Python's parser is flagged, and doesn't stop the rest.
{
  printf 'From x Thu Jan  7 09:30:00 2027\n'
  yes 'Content-Type: message/rfc822' | head -n 2000 | sed G
  cat inbox
} > too_deep
"$PROGRAM" too_deep > out
expect_line "  Damaged:  it couldn't be decoded (RecursionError) (open the original)"
expect_line '  Wrote:    Please help.'

# A name that breaks the decoder doesn't stop its part from being read.
{
  printf 'From x Thu Jan  7 09:30:00 2027\n'
  printf 'Content-Type: text/plain; name="=?iso-2022-jp-2?q?=1B.J=1BN!?="\n\nPlease help.\n'
} > bad_name
"$PROGRAM" bad_name > out
expect_line '  Wrote:    Please help.'
expect_line '  Damaged:  a part of it is malformed (open the original)'

# Different attachments aren't one shared text, even if they have the same name.
for number in $(seq 30); do
  printf 'From x Thu Jan  7 09:30:00 2027\nFrom: w%s@example.org\n' "$number"
  printf 'Content-Type: application/pdf; name=letter.pdf\n\nPlea %s\n\n' "$number"
done | cat inbox - > attached
"$PROGRAM" attached > out
expect_line '31. <ann@example.org>, no campaign'

# A delivery that holds the lock may have written only a part of its message.
echo 4242 > inbox.lock
expect_refusal locked inbox
expect_refusal inbox.lock inbox
rm inbox.lock

: > empty
"$PROGRAM" empty > out
expect_line 'Mailbox: 0 messages from 0 senders'

"$PROGRAM" inbox > plain
"$PROGRAM" --ignore empty inbox | cmp - plain

# Each file's sentences count, and a sentence that differs by a word doesn't match.
for name in ann bob cy; do
  printf 'From x Thu Jan  7 09:30:00 2027\nFrom: %s@example.org\n\n' "$name"
  printf 'This came from outside the office. It was scanned for known viruses.\n\n'
done > stamped
echo 'This came from outside the office.' > banner
echo 'It was scanned for known viruses.' > footer
echo 'It was scanned for viruses.' > near_miss
"$PROGRAM" --ignore banner --ignore footer stamped > out
expect_line 'Campaigns: 0'
"$PROGRAM" --ignore banner --ignore near_miss stamped > out
expect_line 'Campaigns: 1'

printf 'Caf\351.\n' > latin1.txt
expect_refusal latin1.txt --ignore latin1.txt inbox
expect_refusal missing.txt --ignore missing.txt inbox
expect_refusal maildir --ignore maildir inbox
expect_refusal latin1.txt --urgent latin1.txt inbox
expect_refusal missing.txt --urgent missing.txt inbox
expect_refusal maildir --urgent maildir inbox
printf '# Casework\nVA\nev*ct\n' > terms.txt
expect_refusal 'terms.txt:3: a * can only' --urgent terms.txt inbox
printf '\r\n...\r\n' > 'elsewhere/más terms'
expect_refusal 'elsewhere/más terms:2: a term needs' --urgent banner --urgent elsewhere/m* inbox
expect_refusal 'no such file' missing
expect_refusal "isn't an mbox file" maildir/new/1
expect_refusal 'not a Maildir' maildir/new
expect_refusal '--min-senders' --min-senders 1 inbox
expect_refusal '--relay' --relay civic.example inbox
expect_refusal '--relay' --relay 'Civic Voice <noreply@civic.example>' inbox
expect_refusal '--relay' --relay act@green.example --relay '' inbox
