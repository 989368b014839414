# A base cabinet on one sheet of veneered plywood.
sheet 2440 1220 x
blade 3.2
trim 10

#    x       y      length  width  grain  label
part 10      10     720     560    x      Left side
part 10      573.2  720     560    x      Right side
part 733.2   10     564     560    x      Bottom
part 733.2   573.2  564     500    x      Shelf
part 733.2   1076.4 564     100    none   Rail
part 1300.4  10     715     297    x      Left door
part 1300.4  310.2  715     297    x      Right door
part 1300.4  610.4  720     596    none   Back
