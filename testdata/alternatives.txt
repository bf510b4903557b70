Mailbox: 5 messages from 5 senders
Campaigns: 1
In no campaign: 0 messages from 0 senders
Reading queue: 3 entries

CAMPAIGN 1: 5 messages from 5 senders
  | I urge you to support the Wetlands Protection Act.
  | Marshes shield our towns from floods and filter the water that we drink.
  | Half of our wetlands have already been drained or paved.

READING QUEUE, most personal first

1. Cy <cy@example.org>, campaign 1
  Message 3, undated
  Added:    My cellar flooded twice last spring.

2. Dee <dee@example.org>, campaign 1
  Message 4, undated
  Added:    I do [struck out: not] fish.

3. Eve <eve@example.org>, campaign 1
  Message 5, undated
  Added:    Call me.
