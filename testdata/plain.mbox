From ann@example.org Thu Jan  7 09:30:00 2027
From: =?utf-8?q?Ann_Pe=C3=B1a?= <Ann@Example.org>
Date: Thu, 07 Jan 2027 09:30:00 -0500
Subject: =?iso-8859-1?q?Caf=E9?=
 closing
Content-Type: text/plain; charset=iso-8859-1
Content-Transfer-Encoding: quoted-printable

Our caf=E9 can=92t stay=
 open.

From bob@example.org Thu Jan  7 09:31:00 2027
From: Lee, Bob <bob@example.org>

Vote no.

From the bottom of my heart, help my son.
Phone: 555-0100

From nobody
From: A constituent
Content-Type: text/plain; charset=martian
Content-Transfer-Encoding: base64

SGVsbG8u
