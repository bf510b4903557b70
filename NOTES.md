# Notes

## Open questions
- Some campaign sites send every letter from one address of their own, with the writer in Reply-To.
  SPEC.md counts by address, so we go by From. Such mail is one sender's, and reaches the queue
  whole unless others sent the letter too. Should Reply-To count instead?
- A signature differs from the common letter, so nearly every signed message reaches the queue.
  We keep those, as SPEC.md asks, and put them last. May they be left out?

## Rules that must always hold
1. Every sentence that differs from the common letter reaches the reading queue, even if only one
   word changed.
2. What only one person wrote is never passed off as campaign text, however often they sent it.
3. No message is lost or counted twice: each is in one campaign, or in none.
4. Repeat messages from one address count as one sender.
5. A message that's in no campaign, or that couldn't be read in full, reaches the reading queue.
6. The mailbox is never changed.
