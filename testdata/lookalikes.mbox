From x Thu Jan  7 09:30:00 2027
From: ann@example.org

We had no heat.
From Mon Jan 4 10:30 - 11:30
Help us.

From x Thu Jan  7 09:30:00 2027
From: bob@example.org
Content-Type: multipart/mixed; boundary=b

This is a multi-part message in MIME format.
Help my son.
--b

Vote no.
--b--

From x Thu Jan  7 09:30:00 2027
From: cy@example.org
Content-Type: multipart/alternative; boundary=b

--b

Smith must go.
--b
Content-Type: text/html

I doubt that Sen. Smith must go.
--b--

From x Thu Jan  7 09:30:00 2027

From Mon Jan 4 10:30 -
11:30 we froze.
From: a worried mother.
