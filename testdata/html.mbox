From x Thu Jan  7 09:30:00 2027
Content-Type: text/html

I do <strike>not</strike> want it.

From x Thu Jan  7 09:30:00 2027
Content-Type: text/html

See my letter.<img src="data:image/png;base64,AAAA">

From x Thu Jan  7 09:30:00 2027
Content-Type: text/html

Vote no.<!--> Help my son.<!-- footer -->

From x Thu Jan  7 09:30:00 2027
Content-Type: text/html

<pre>Dear Senator,
Vote no.</pre>
