// Downriver from Manaus, calling at Itacoatiara and Parintins. Each port changes the harmony.
title  Two Ports Before Dawn
engine D2

// The boat sets out in D minor, with two places free.
deck Raimundo D3~250 gong | Iara A3~196 gong | Bento D4~222 | Jaci F4~164 | - | Moacir A4~138 | Socorro C5~166 | Luzia E5~116 marimba | Davi F5~140 marimba | -

0:03  log   >>>>>
0:12  roll  >>
0:24  wake  <<

// Itacoatiara, and B flat major. Tainá has to wait for a gap in the swinging.
0:38  leave 2
0:39  leave 6
0:40  leave 8
0:42  board 2 Anselmo Bb2~204 gong
0:44  board 6 Rosa Bb4~132
0:46  board 8 Caio D5~108 marimba
0:48  roll  >>>
0:49  board 5 Tainá G4~190
1:04  log   <<<<

// A launch goes by. Zezinho finds no room for his hammock, and his canoe falls behind.
1:12  wake  >>>
1:17  board 10 Zezinho C6~74 marimba
1:18  leave 10

// Parintins, and D major. The barge rings in the dawn on a full deck.
1:40  leave 2
1:41  leave 4
1:42  leave 5
1:43  leave 6
1:44  leave 7
1:45  leave 9
1:52  board 2 Benedita A2~200 gong
1:53  board 4 Ubirajara F#4~168
1:54  board 5 Celeste E4~192
1:55  board 6 Tiago A4~140
1:56  board 7 Marina B4~164
1:57  board 9 Nina F#5~126 marimba
1:58  board 10 Pedrinho A5~84 marimba
2:01  barge >>>>
2:57  log   <<<
