From x Thu Jan  7 09:30:00 2027
From: Ann <ann@example.org>

I urge you to support the Wetlands Protection Act. Marshes shield our towns from floods and filter the water that we drink. Please vote on S. 123 before the recess.

From x Thu Jan  7 09:30:00 2027
From: Bob <bob@example.org>

I urge you to support the Wetlands Protection Act. Marshes shield our towns from floods and filter the water that we drink. Please vote on S. 123 before the recess.

From x Thu Jan  7 09:30:00 2027
From: Cy <cy@example.org>

I urge you to support the Wetlands Protection Act. Marshes shield our towns from floods and filter the water that we drink. Please vote on S. 123 before the recess.

From x Thu Jan  7 09:30:00 2027
From: Dee <dee@example.org>
Content-Type: multipart/mixed; boundary="b"

--b
Content-Type: text/plain

I urge you to support the Wetlands Protection Act. Marshes shield our towns from floods and filter the water that we drink. Please vote on S. 123 before the recess.
--b
Content-Type: application/pdf
Content-Disposition: attachment;
 filename="=?utf-8?q?Jos=C3=A9_evi?=
 =?utf-8?q?ction.pdf?="

one
--b--

From x Thu Jan  7 09:30:00 2027
From: Eve <eve@example.org>
Content-Type: multipart/mixed; boundary="b"

--b
Content-Type: text/plain

I urge you to support the Wetlands Protection Act. Marshes shield our towns from floods and filter the water that we drink. Please vote on S. 123 before the recess.
--b
Content-Type: application/pdf
Content-Disposition: attachment;
 filename="deportación.pdf"

two
--b--

From x Thu Jan  7 09:30:00 2027
From: Fay <fay@example.org>
Content-Type: multipart/mixed; boundary="b"

--b
Content-Type: text/plain

I urge you to support the Wetlands Protection Act. Marshes shield our towns from floods and filter the water that we drink. Please vote on S. 123 before the recess.
--b
Content-Type: text/plain
Content-Disposition: attachment;
 filename="eviction notice.txt"

You must leave by Friday.
--b--

