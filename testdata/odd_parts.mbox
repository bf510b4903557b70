From x Thu Jan  7 09:30:00 2027
From: Ann <ann@example.org>

I urge you to support the Wetlands Protection Act. Marshes shield our towns from floods and filter the water that we drink. Half of our wetlands have already been drained or paved.

From the bottom of my heart, thank you.

From x Thu Jan  7 09:30:00 2027
From: Bob <bob@example.org>
Content-Type: multipart/mixed; boundary="b"

--b

I urge you to support the Wetlands Protection Act. Marshes shield our towns from floods and filter the water that we drink. Half of our wetlands have already been drained or paved.
--b
Content-Type: message/rfc822

From: claims@agency.example
Subject: Claim denied

Appeal within thirty days.
--b--

From x Thu Jan  7 09:30:00 2027
From: Cy <cy@example.org>
Content-Type: text/plain; charset=martian

I urge you to support the Wetlands Protection Act. Marshes shield our towns from floods and filter the water that we drink. Half of our wetlands have already been drained or paved.

