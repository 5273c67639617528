gaps 10	20=03,40;50:60(70)80[90]a00{b00}c00<d00>e00"f00'g00|h00i00 end
gaps 11	21=13,41;51:61(71)81[91]a10{b10}c10<d10>e10"f10'g10|h10i10 end
gaps 12	22=23,42;52:62(72)82[92]a20{b20}c20<d20>e20"f20'g20|h20i20 end
joined 10.a-b/c_d+e*f#g@h!i?j$k%l&m\n^o`p~q end
joined 11.a-b/c_d+e*f#g@h!i?j$k%l&m\n^o`p~q end
terms S1AP eth0 A3 face e7 -9 +2 5ms RU-0042
terms S1AP eth0 A3 face 0b -1 +7 7us RU-0107
hour 09 fan  900 rpm
hour 09 fan 0900 rpm
hour 09 fan  900 rpm
hour 09 fan 0900 rpm
hour 09 fan  900 rpm
hour 09 fan 0900 rpm
hour 09 fan  900 rpm
hour 09 fan 0900 rpm
hour 09 fan  900 rpm
hour 09 fan 0900 rpm
hour 09 fan  900 rpm
hour 10 fan 0900 rpm
user ann logged in at 09
user bob logged in at 9
beam 03 lost