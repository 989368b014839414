# Two base cabinets in veneered plywood.
sheet 2440 1220 x
blade 3.2
trim 10

#    count  length  width  grain  label
need 4      720     560    x      Side
need 2      564     560    x      Bottom
need 2      500     562    none   Shelf
need 4      297     715    y      Door
need 4      564     100    none   Rail
