From x Thu Jan  7 09:30:00 2027
Subject: =?iso-8859-1?q?We_can=92t_pay?=

Help.

From x Thu Jan  7 09:30:00 2027
Subject: =?windows-874?b?qujHwrTpx8I=?=

Help.

From x Thu Jan  7 09:30:00 2027
Subject: =?utf-8?b?SGVscA==bXkgc29u?=

Help.

From x Thu Jan  7 09:30:00 2027
Content-Transfer-Encoding: x-uuencode

Help my son.
begin 644 note
#86)C
`
end
