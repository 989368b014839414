# These fit on the sheet, but no edge-to-edge cut can get between them.
sheet 1220 1220 none
blade 3.2
trim 10

part 10     10     600  300  none  South
part 613.2  10     300  600  none  East
part 313.2  613.2  600  300  none  North
part 10     313.2  300  600  none  West
