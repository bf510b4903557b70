From x Thu Jan  7 09:30:00 2027
From: Ann <ann@example.org>

I urge you to support the Wetlands Protection Act. Marshes shield our towns from floods and filter the water that we drink. Half of our wetlands have already been drained or paved.

From x Thu Jan  7 09:30:00 2027
From: Civic Voice <noreply@civic.example>
Reply-To: ann@example.org

I urge you to support the Wetlands Protection Act. Marshes shield our towns from floods and filter the water that we drink. Half of our wetlands have already been drained or paved.

From x Thu Jan  7 09:30:00 2027
From: Civic Voice <noreply@civic.example>
Reply-To: Writers: Bob <bob@example.org>, help@civic.example;

I urge you to support the Wetlands Protection Act. Marshes shield our towns from floods and filter the water that we drink. Half of our wetlands have already been drained or paved. My well went dry.

From x Thu Jan  7 09:30:00 2027
From: Civic Voice <noreply@civic.example>
Reply-To: =?utf-8?b?Q3kgPGN5QGV4YW1wbGUub3JnPiwgQ2l2aWMgPGhlbHBAY2l2aWMuZXhhbXBsZT4=?=

I urge you to support the Wetlands Protection Act. Marshes shield our towns from floods and filter the water that we drink. Half of our wetlands have already been drained or paved. I fish there.

From x Thu Jan  7 09:30:00 2027
From: Bob <bob@example.org>

I urge you to support the Wetlands Protection Act. Marshes shield our towns from floods and filter the water that we drink. Half of our wetlands have already been drained or paved.

