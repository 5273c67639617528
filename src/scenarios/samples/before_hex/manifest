tµg†¹hîu®«Ô_áîø¢ı%vk”€¨eXÙoÈgã ,<bBv2ƒ<ñUİûF¦õ7Ø]Sµ³÷XGgaps 10	20=03,40;50:60(70)80[90]a00{b00}c00<d00>e00"f00'g00|h00i00 end‚‰¾=ötÁèDgapsÀä7Àä7Àä7Àä7Àä7Àä7Àä7Àä7Àä7Àä7Àä7Àä7Àä7Àä7Àä7Àä7Àä7Àä7ÁèCendX/joined 10.a-b/c_d+e*f#g@h!i?j$k%l&m\n^o`p~q end‚‰¾=öcÁèFjoinedÀä7ÁèCendX,terms S1AP eth0 A3 face e7 -9 +2 5ms RU-0042‚‰¾=öjÁèEtermsÁèDS1APÁèDeth0ÁèBA3ÁèDfaceÀä7Àä7Àä7Àä7Àä7Thour 09 fan  900 rpm‚‰¾=öeÁèDhourÀä7ÁèCfanÀä7ÁèCrpmXuser ann logged in at 09‚‰¾=öfÁèDuserÀä7ÁèFloggedÁèBinÁèBatÀä7Lbeam 03 lost‚‰¾=öcÁèDbeamÀä7ÁèDlost