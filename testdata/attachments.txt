Mailbox: 6 messages from 6 senders
Campaigns: 1
In no campaign: 0 messages from 0 senders
Reading queue: 3 entries

URGENT: 3 entries from 3 senders
  evict*: 2 senders
  deportación: 1 sender

CAMPAIGN 1: 6 messages from 6 senders
  | I urge you to support the Wetlands Protection Act.
  | Marshes shield our towns from floods and filter the water that we drink.
  | Please vote on S. 123 before the recess.

READING QUEUE, urgent first, then most personal

1. Fay <fay@example.org>, campaign 1
  Message 6, undated
  Urgent:   evict*
  Added:    You must leave by Friday.
  Attached: eviction notice.txt (open the original)

2. Dee <dee@example.org>, campaign 1
  Message 4, undated
  Urgent:   evict*
  Attached: José eviction.pdf (open the original)

3. Eve <eve@example.org>, campaign 1
  Message 5, undated
  Urgent:   deportación
  Attached: deportación.pdf (open the original)
