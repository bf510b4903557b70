Mailbox: 3 messages from 3 senders
Campaigns: 1
In no campaign: 0 messages from 0 senders
Reading queue: 3 entries

CAMPAIGN 1: 3 messages from 3 senders
  | I urge you to support the Wetlands Protection Act.
  | Marshes shield our towns from floods and filter the water that we drink.
  | Half of our wetlands have already been drained or paved.

READING QUEUE, most personal first

1. Cy <cy@example.org>, campaign 1
  Message 3, undated
  Damaged:  its character set had to be guessed (open the original)

2. Ann <ann@example.org>, campaign 1
  Message 1, undated
  Added:    From the bottom of my heart, thank you.

3. Bob <bob@example.org>, campaign 1
  Message 2, undated
  Added:    Claim denied
  Added:    Appeal within thirty days.
