From x Thu Jan  7 09:30:00 2027
From: ann@example.org
Content-Transfer-Encoding: quoted-printable 

I heard
From Ann that it closed.
From Mon Jan 4 10:30 until now we had no heat.

From the bottom of my heart, thank you.
From: a worried mother.
It came =
>From Troy.
