# A step wedge, for finding an ink's gain and mesh lines. README.md says how to print and read it.
# Give it the dpi, lpi, angle and dot that you print with. Its patches are:
#
#    0%    1%    2%    3%    4%    5%
#    6%    7%    8%   10%   12%   15%
#   18%   20%   22%   25%   28%   30%
#   35%   40%   45%   50%   55%   60%
#   65%   70%   72%   75%   78%   80%
#   82%   85%   88%   90%   92%   94%
#   95%   96%   97%   98%   99%  100%
sheet 8 x 10 in at 600 dpi

ink wedge lpi 45 angle 22.5 dot round

rectangle 0.15,0.5 1.35,1.7
  flat wedge 0%
rectangle 1.45,0.5 2.65,1.7
  flat wedge 1%
rectangle 2.75,0.5 3.95,1.7
  flat wedge 2%
rectangle 4.05,0.5 5.25,1.7
  flat wedge 3%
rectangle 5.35,0.5 6.55,1.7
  flat wedge 4%
rectangle 6.65,0.5 7.85,1.7
  flat wedge 5%

rectangle 0.15,1.8 1.35,3
  flat wedge 6%
rectangle 1.45,1.8 2.65,3
  flat wedge 7%
rectangle 2.75,1.8 3.95,3
  flat wedge 8%
rectangle 4.05,1.8 5.25,3
  flat wedge 10%
rectangle 5.35,1.8 6.55,3
  flat wedge 12%
rectangle 6.65,1.8 7.85,3
  flat wedge 15%

rectangle 0.15,3.1 1.35,4.3
  flat wedge 18%
rectangle 1.45,3.1 2.65,4.3
  flat wedge 20%
rectangle 2.75,3.1 3.95,4.3
  flat wedge 22%
rectangle 4.05,3.1 5.25,4.3
  flat wedge 25%
rectangle 5.35,3.1 6.55,4.3
  flat wedge 28%
rectangle 6.65,3.1 7.85,4.3
  flat wedge 30%

rectangle 0.15,4.4 1.35,5.6
  flat wedge 35%
rectangle 1.45,4.4 2.65,5.6
  flat wedge 40%
rectangle 2.75,4.4 3.95,5.6
  flat wedge 45%
rectangle 4.05,4.4 5.25,5.6
  flat wedge 50%
rectangle 5.35,4.4 6.55,5.6
  flat wedge 55%
rectangle 6.65,4.4 7.85,5.6
  flat wedge 60%

rectangle 0.15,5.7 1.35,6.9
  flat wedge 65%
rectangle 1.45,5.7 2.65,6.9
  flat wedge 70%
rectangle 2.75,5.7 3.95,6.9
  flat wedge 72%
rectangle 4.05,5.7 5.25,6.9
  flat wedge 75%
rectangle 5.35,5.7 6.55,6.9
  flat wedge 78%
rectangle 6.65,5.7 7.85,6.9
  flat wedge 80%

rectangle 0.15,7 1.35,8.2
  flat wedge 82%
rectangle 1.45,7 2.65,8.2
  flat wedge 85%
rectangle 2.75,7 3.95,8.2
  flat wedge 88%
rectangle 4.05,7 5.25,8.2
  flat wedge 90%
rectangle 5.35,7 6.55,8.2
  flat wedge 92%
rectangle 6.65,7 7.85,8.2
  flat wedge 94%

rectangle 0.15,8.3 1.35,9.5
  flat wedge 95%
rectangle 1.45,8.3 2.65,9.5
  flat wedge 96%
rectangle 2.75,8.3 3.95,9.5
  flat wedge 97%
rectangle 4.05,8.3 5.25,9.5
  flat wedge 98%
rectangle 5.35,8.3 6.55,9.5
  flat wedge 99%
rectangle 6.65,8.3 7.85,9.5
  flat wedge 100%
