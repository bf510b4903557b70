From ann@example.org Thu Jan  7 09:30:00 2027
From: Ann Lee <ann@example.org>
Date: Thu, 07 Jan 2027 09:30:00 -0500
Subject: Save our wetlands

Dear Senator,

I urge you to support the Wetlands Protection Act. Marshes
shield our towns from floods. Please vote on S. 123 before
the recess.

From bob@example.org Thu Jan  7 09:31:00 2027
From: Bob Ruiz <bob@example.org>
Date: Thu, 07 Jan 2027 09:31:00 -0500
Subject: Save our wetlands

Dear Senator,

I urge you to support the Wetlands Protection Act. Marshes
shield our towns from floods. My mother's disability checks
stopped in October, and we will lose our home next month. Can
your office help us? Please vote on S. 123 before the recess.

From ann@example.org Thu Jan  7 09:32:00 2027
From: Ann Lee <ann@example.org>
Date: Thu, 07 Jan 2027 09:32:00 -0500
Subject: Save our wetlands

Dear Senator,

I urge you to support the Wetlands Protection Act. Marshes
shield our towns from floods. Please vote on S. 123 before the
recess.

From cy@example.org Thu Jan  7 09:33:00 2027
From: Cy Park <cy@example.org>
Date: Thu, 07 Jan 2027 09:33:00 -0500
Subject: Save our wetlands

Dear Senator,

I urge you to oppose the Wetlands Protection Act. Marshes shield
our towns from floods. Please vote on S. 123 before the recess.

From dee@example.org Thu Jan  7 09:34:00 2027
From: Dee Shah <dee@example.org>
Date: Thu, 07 Jan 2027 09:34:00 -0500
Subject: Save our wetlands

Dear Senator,

I urge you to support the Wetlands Protection Act. Marshes shield
our towns from floods. Please vote on S. 123 before the recess.

From eve@example.org Thu Jan  7 09:35:00 2027
From: Eve Cole <eve@example.org>
Date: Thu, 07 Jan 2027 09:35:00 -0500
Subject: Capitol tour

Dear Senator,

May my class visit you in April?

