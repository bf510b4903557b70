From x Thu Jan  7 09:30:00 2027
From: Civic Voice <noreply@civic.example>
Reply-To: ann@example.org

Help.

From x Thu Jan  7 09:30:00 2027
From: Civic Voice <noreply@civic.example>
REPLY-TO: =?utf-8?q?Jos=C3=A9_Park?=
 <Jose@Example.org>

Help.

From x Thu Jan  7 09:30:00 2027
From: Civic Voice <noreply@civic.example>
Reply-To: "bob@old.example" <bob@example.org>

Help.

From x Thu Jan  7 09:30:00 2027
From: Civic Voice <noreply@civic.example>
Reply-To: Cy <cy@example.org>, Dee <dee@example.org>

Help.

From x Thu Jan  7 09:30:00 2027
From: Civic Voice <noreply@civic.example>
Reply-To: not given

Help.

From x Thu Jan  7 09:30:00 2027
From: Civic Voice <noreply@civic.example>

Help.

From x Thu Jan  7 09:30:00 2027
From: Civic Voice <noreply@civic.example>
Reply-To: =?iso-2022-jp-2?q?=1B.J=1BN!?=

Help.

From x Thu Jan  7 09:30:00 2027
From: Civic Voice <noreply@civic.example>
Reply-To: =?unknown?q?Eve?= <eve@example.org>

Help.
