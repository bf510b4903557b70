From x Thu Jan  7 09:30:00 2027
Content-Type: multipart/alternative; boundary=b

--b

Keep it at 30%.
--b
Content-Type: text/html

Keep it at<br>&gt; 30%.
--b--

From x Thu Jan  7 09:30:00 2027
Content-Type: text/plain; format=flowed; delsp=yes

Keep it at  
> 30%.

From x Thu Jan  7 09:30:00 2027
Content-Type: text/plain; format=flowed; delsp=yes

> 30% is  
> enough.
