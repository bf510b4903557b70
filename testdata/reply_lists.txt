Mailbox: 5 messages from 5 senders
Campaigns: 1
In no campaign: 0 messages from 0 senders
Reading queue: 5 entries

CAMPAIGN 1: 5 messages from 5 senders
  Senders: 1 direct, 4 via noreply@civic.example
  | I urge you to support the Wetlands Protection Act.
  | Marshes shield our towns from floods and filter the water that we drink.
  | Please vote on S. 123 before the recess.

READING QUEUE, most personal first

1. Ann Lee <ann@example.org>, campaign 1
  Message 1, undated
  Added:    My cellar flooded twice last spring.

2. Ruiz, Bob <bob@example.org>, campaign 1
  Message 2, undated
  Added:    Herons nest behind my barn.

3. Cy Park <cy@example.org>, campaign 1
  Message 3, undated
  Added:    I fish there often.

4. Dee Cole <dee@example.org>, campaign 1
  Message 4, undated
  Added:    Ducks need homes.

5. <eve@example.org>, campaign 1
  Message 5, undated
  Added:    Thanks.
