// Downriver from Manaus, after the lights are out.
title  The Night Boat to Parintins
engine D2

// The elders have the long ropes by the bow, and the children are at the stern.
deck Raimundo D3~250 gong | Iara A3~196 gong | Bento D4~222 | Jaci E4~164 | Tainá F#4~190 | Moacir A4~138 | Socorro B4~166 | Caio D5~116 | Luzia E5~140 | Davi F#5~92 marimba | Nina A5~118 marimba | Zezinho B5~74 marimba

// A log knocks on the bow, and Raimundo's shove goes down the row.
0:03  log   >>>>

// The boat leans into the main channel.
0:14  roll  >

// The barge. Its long waves find the elders first, and then the whole deck peals.
0:26  barge >>>>

// A late launch overtakes the boat, and a last log nudges the children.
1:28  wake  <
1:47  log   <<<
