From x Thu Jan  7 09:30:00 2027
From: Ann <ann@example.org>
Content-Type: text/html

<p>I urge you to support the Wetlands Protection Act. Marshes shield our towns from floods and filter the water that we drink. Half of our wetlands have already been drained or paved.</p>

From x Thu Jan  7 09:30:00 2027
From: Bob <bob@example.org>
Content-Type: text/html

<p>I urge you to support the Wetlands Protection Act. Marshes shield our towns from floods and filter the water that we drink. Half of our wetlands have already been drained or paved.</p>

From x Thu Jan  7 09:30:00 2027
From: Cy <cy@example.org>
Content-Type: text/html

<p>I urge you to support the Wetlands Protection Act. Marshes shield our towns from floods and filter the water that we drink. Half of our wetlands have already been drained or paved.</p>

From x Thu Jan  7 09:30:00 2027
From: Dee <dee@example.org>
Content-Type: text/html

<p>I urge you to support the Wetlands Protection Act. Marshes shield our towns from floods and filter the water that we drink. Half of our wetlands have already been drained or paved.</p><p><a thousand dollars a month is all I have. Please help.</p>

From x Thu Jan  7 09:30:00 2027
From: Eve <eve@example.org>
Content-Type: text/html

<p title="a<b">I urge you to support the Wetlands Protection Act. Marshes shield our towns from floods and filter the water that we drink. Half of our wetlands have already been drained or paved.</p><!-- a <b <c --><style>a <b <c</style><img src="https://example.org/p.gif">
