From x Thu Jan  7 09:30:00 2027
From: Ann <ann@example.org>

I urge you to support the Wetlands Protection Act. Marshes shield our towns from floods and filter the water that we drink. Half of our wetlands have already been drained or paved.

From x Thu Jan  7 09:30:00 2027
From: Bob <bob@example.org>
Content-Type: multipart/alternative; boundary="b"

--b
Content-Type: text/plain

I urge you to support the Wetlands Protection Act. Marshes shield our towns from floods and filter the water that we drink. Half of our wetlands have already been drained or paved.
--b
Content-Type: text/html

<p>I urge you to <b>support</b> the Wetlands Protection Act. Marshes shield our towns from floods and filter the water that we drink. Half of our wetlands have already been drained or paved.</p>
--b--

From x Thu Jan  7 09:30:00 2027
From: Cy <cy@example.org>
Content-Type: multipart/alternative; boundary="b"

--b
Content-Type: text/plain

I urge you to support the Wetlands Protection Act. Marshes shield our towns from floods and filter the water that we drink. Half of our wetlands have already been drained or paved.
--b
Content-Type: text/html

<p>I urge you to support the Wetlands Protection Act. Marshes shield our towns from floods and filter the water that we drink. Half of our wetlands have already been drained or paved. My cellar flooded twice last spring.</p>
--b--

From x Thu Jan  7 09:30:00 2027
From: Dee <dee@example.org>
Content-Type: text/html

<p>I urge you to support the Wetlands Protection Act. Marshes shield our towns from floods and filter the water that we drink. Half of our wetlands have already been drained or paved.</p><p>I do <s>not</s> fish.</p>

From x Thu Jan  7 09:30:00 2027
From: Eve <eve@example.org>
Content-Type: multipart/alternative; boundary="b"

--b
Content-Type: text/plain

I urge you to support the Wetlands Protection Act. Marshes shield our towns from floods and filter the water that we drink. Half of our wetlands have already been drained or paved. Call me.
--b
Content-Type: text/html

<p>I urge you to support the Wetlands Protection Act. Marshes shield our towns from floods and filter the water that we drink. Half of our wetlands have already been drained or paved.</p>
--b--

