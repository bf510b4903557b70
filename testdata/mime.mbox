From x Thu Jan  7 09:30:00 2027
From: ann@example.org
Content-Type: text/html

<style>p { color: red }</style><p>Fish &amp;
<b>ga</b>me<br>matter.</p>

From x Thu Jan  7 09:30:00 2027
From: ann@example.org
Content-Type: multipart/alternative; boundary=b

--b
Content-Type: text/plain

Vote *no*.
--b
Content-Type: text/html

Vote <b>no</b>.
--b--

From x Thu Jan  7 09:30:00 2027
From: ann@example.org
Content-Type: multipart/alternative; boundary=b

--b
Content-Type: text/plain

Vote no.
--b
Content-Type: text/html

Vote no. Help my son.
--b--

From x Thu Jan  7 09:30:00 2027
From: ann@example.org
Content-Type: multipart/alternative; boundary=b

--b
Content-Type: text/plain

See the HTML.
--b
Content-Type: text/html

Help my son.
--b--

From x Thu Jan  7 09:30:00 2027
From: ann@example.org
Content-Type: multipart/mixed; boundary=b

--b
Content-Type: text/plain

See my letter.
--b
Content-Type: application/pdf; name=plea.pdf

%PDF
--b
Content-Type: message/rfc822

From: bob@example.org

Forwarded.
--b--

From x Thu Jan  7 09:30:00 2027
From: ann@example.org
Content-Type: text/plain; format=flowed; delsp=yes

Wet 
lands.

From x Thu Jan  7 09:30:00 2027
From: ann@example.org
Content-Type: text/plain; format=flowed; delsp=yes

> Wet 
> lands.

From x Thu Jan  7 09:30:00 2027
From: ann@example.org
Content-Type: text/html

<section>Vote no.</section>Help my son.

From x Thu Jan  7 09:30:00 2027
From: ann@example.org
Content-Type: text/html

<b
>From my heart</b>, thanks.

From x Thu Jan  7 09:30:00 2027
From: ann@example.org
Content-Type: multipart/alternative; boundary=b

--b
Content-Type: text/plain

I support the bill.
--b
Content-Type: text/plain

I support the bill?
--b
Content-Type: text/html

I do not support the bill.
--b--

From x Thu Jan  7 09:30:00 2027
From: ann@example.org
Content-Type: multipart/alternative; boundary=b

--b
Content-Type: text/plain

> Read the bill <https://example.org/s123>.

   - It's short
   - It's fair
--b
Content-Type: text/html

<blockquote>Read <a href="https://example.org/s123">the bill</a>.</blockquote>
<ul><li>It&rsquo;s short<li>It's fair</ul>
--b--

From x Thu Jan  7 09:30:00 2027
From: ann@example.org
Content-Type: multipart/mixed; boundary=b

This is a multi-part message in MIME format.

Above.
--b
Content-Type: message/rfc822

Subject: Help my son

Inside.
--b--
Below.

