Mailbox: 6 messages from 5 senders
Campaigns: 1
In no campaign: 1 message from 1 sender
Reading queue: 3 entries

CAMPAIGN 1: 5 messages from 4 senders
  Subject: Save our wetlands
  | Dear Senator,
  | I urge you to support the Wetlands Protection Act.
  | Marshes shield our towns from floods.
  | Please vote on S. 123 before the recess.

READING QUEUE, most personal first

1. Bob Ruiz <bob@example.org>, campaign 1
  Message 2, Thu, 07 Jan 2027 09:31:00 -0500
  Added:    My mother's disability checks stopped in October, and we will lose our home next month.
  Added:    Can your office help us?

2. Eve Cole <eve@example.org>, no campaign
  Message 6, Thu, 07 Jan 2027 09:35:00 -0500
  Subject:  Capitol tour
  Wrote:    Dear Senator,
  Wrote:    May my class visit you in April?

3. Cy Park <cy@example.org>, campaign 1
  Message 4, Thu, 07 Jan 2027 09:33:00 -0500
  Changed:  I urge you to oppose the Wetlands Protection Act.
            I urge you to [-support-][+oppose+] the Wetlands Protection Act.
