Mailbox: 5 messages from 3 senders
Campaigns: 1
In no campaign: 0 messages from 0 senders
Reading queue: 2 entries

CAMPAIGN 1: 5 messages from 3 senders
  Senders: 1 direct, 2 via noreply@civic.example
  | I urge you to support the Wetlands Protection Act.
  | Marshes shield our towns from floods and filter the water that we drink.
  | Half of our wetlands have already been drained or paved.

READING QUEUE, most personal first

1. Bob <bob@example.org>, campaign 1
  Message 3, undated
  Added:    My well went dry.

2. Cy <cy@example.org>, campaign 1
  Message 4, undated
  Added:    I fish there.
