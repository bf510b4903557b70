From x Thu Jan  7 09:30:00 2027
From: Ann Lee <noreply@civic.example>
Reply-To: ann@example.org, Civic <help@civic.example>

I urge you to support the Wetlands Protection Act. Marshes shield our towns from floods and filter the water that we drink. Please vote on S. 123 before the recess. My cellar flooded twice last spring.

From x Thu Jan  7 09:30:00 2027
From: Civic Voice <noreply@civic.example>
Reply-To: "Ruiz, Bob" <bob@example.org>, help@civic.example

I urge you to support the Wetlands Protection Act. Marshes shield our towns from floods and filter the water that we drink. Please vote on S. 123 before the recess. Herons nest behind my barn.

From x Thu Jan  7 09:30:00 2027
From: Cy Park <noreply@civic.example>
Reply-To: cy@example.org, help@civic.example

I urge you to support the Wetlands Protection Act. Marshes shield our towns from floods and filter the water that we drink. Please vote on S. 123 before the recess. I fish there often.

From x Thu Jan  7 09:30:00 2027
From: Dee Cole <noreply@civic.example>
Reply-To: <dee@example.org>;

I urge you to support the Wetlands Protection Act. Marshes shield our towns from floods and filter the water that we drink. Please vote on S. 123 before the recess. Ducks need homes.

From x Thu Jan  7 09:30:00 2027
From: "eve@example.org"

I urge you to support the Wetlands Protection Act. Marshes shield our towns from floods and filter the water that we drink. Please vote on S. 123 before the recess. Thanks.

