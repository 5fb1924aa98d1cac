# Last Light, a poster for a made-up harbor regatta: four inks, and 20 million pixels on each sheet.
sheet 8 x 10 in at 500 dpi

ink navy
ink pink
ink teal
ink yellow

# The sky fades from night down to a yellow horizon.
rectangle 0.5,0.5 7.5,6
  linear 0,0.5 0,6
  stop 0%    navy 100%  pink 45%
  stop 30%   navy 45%   pink 70%
  stop 58%              pink 80%  yellow 35%
  stop 82%              pink 50%  yellow 85%
  stop 100%             pink 25%  yellow 100%

# A crescent of bare paper, and three stars.
polygon 1.62,1 1.45,1.04 1.32,1.16 1.27,1.33 1.32,1.5 1.45,1.62 1.62,1.66 1.78,1.61 1.62,1.57 1.5,1.47 1.45,1.31 1.49,1.13
  flat
circle 3.1,0.95 0.025
  flat
circle 5.4,1.3 0.025
  flat
circle 6.7,0.9 0.035
  flat

# The sun, and its glow on the sky.
circle 4.6,5.1 1.35
  linear 0,3.75 0,6
  stop 0%    yellow 45%
  stop 45%   yellow 100%
  stop 100%  yellow 100%  pink 45%
circle 4.6,5.1 2.8
  radial 4.6,5.1 2.8
  stop 48%
  stop 48%   yellow 100%
  stop 100%
  overprint

# Two headlands.
polygon 0.5,6 0.5,4.5 1.1,4.15 1.7,4.8 2.2,4.65 3.5,6
  linear 0,4.15 0,6
  stop 0%    navy 65%  pink 70%
  stop 100%  navy 15%  pink 70%  yellow 40%
polygon 5.7,6 6.5,5.3 6.9,5.45 7.5,4.9 7.5,6
  linear 0,4.9 0,6
  stop 0%    navy 85%  pink 60%
  stop 100%  navy 40%  pink 60%

# The sea, with the sun's reflection.
rectangle 0.5,6 7.5,9.5
  linear 0,6 0,9.5
  stop 0%    teal 30%   pink 35%  yellow 25%
  stop 35%   teal 85%   pink 10%
  stop 100%  teal 100%  navy 85%
polygon 3.1,6.14 4.6,6.05 6.1,6.14 4.6,6.23
  flat yellow 100%  pink 35%
polygon 3.5,6.45 4.7,6.36 5.9,6.45 4.7,6.54
  flat yellow 100%  pink 25%
polygon 3.6,6.82 4.5,6.74 5.5,6.82 4.5,6.9
  flat yellow 95%   pink 15%
polygon 4,7.25 4.7,7.18 5.4,7.25 4.7,7.32
  flat yellow 85%   teal 10%
polygon 4.1,7.75 4.55,7.7 5,7.75 4.55,7.8
  flat yellow 75%   teal 30%

# A boat.
polygon 2.3,5.5 2.3,7.7 1.2,7.7
  linear 1.2,0 2.3,0
  stop 0%    teal 25%
  stop 70%
polygon 2.4,5.85 3.2,7.7 2.4,7.7
  linear 2.4,0 3.2,0
  stop 0%    pink 100%
  stop 100%  pink 70%  yellow 100%
rectangle 2.32,5.4 2.38,7.85
  flat navy 100%
polygon 1.1,7.82 3.45,7.82 3,8.2 1.4,8.2
  flat navy 100%  teal 100%

# A cross in two corners, in every ink, for lining up the screens.
polygon 0.1,0.24 0.24,0.24 0.24,0.1 0.26,0.1 0.26,0.24 0.4,0.24 0.4,0.26 0.26,0.26 0.26,0.4 0.24,0.4 0.24,0.26 0.1,0.26
  flat navy 100%  pink 100%  teal 100%  yellow 100%
polygon 7.6,9.74 7.74,9.74 7.74,9.6 7.76,9.6 7.76,9.74 7.9,9.74 7.9,9.76 7.76,9.76 7.76,9.9 7.74,9.9 7.74,9.76 7.6,9.76
  flat navy 100%  pink 100%  teal 100%  yellow 100%
