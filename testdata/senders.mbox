From x Thu Jan  7 09:30:00 2027
From: Ann @ Home <ann@example.org>

One.

From x Thu Jan  7 09:30:00 2027
From: ann@old.example <ann@example.org>

Two.

From x Thu Jan  7 09:30:00 2027
From: Ann :( <ann@example.org>

Three.
