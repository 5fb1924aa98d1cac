sheet 100 x 150 mm at 600 dpi   # in, mm or px
ink red
ink gold lpi 35 angle 52.5 dot line

rectangle 10,10 90,140          # X,Y from the top left corner
  linear 0,10 0,140
  stop 0%    red 100%
  stop 100%  red 10%  gold 100%

circle 50,60 20
  flat gold 100%
