01-sun+9: Sun at 9°, exposure 3.8
  color    elevation  up the picture
  #a3bacd     15.20°           48.1%
  #c8d2cb      5.60°            1.9%

Cloth 10.00 by 2.60 m, in squares of 2.00 m
  paint  color    kind  across      up      area
      1  #a3bacd  sky     2.05    1.25     11.60
      2  #c8d2cb  sky     2.05    0.05     11.96
      3  #81a0c4  sky     0.95    2.35      2.40
  squares
  3 1 1 1 3
  1 2 2 2 1
  across  skyline
    0.00     0.00
    2.00     0.00
    4.00     0.00
    6.00     0.00
    8.00     0.00
   10.00     0.00

02-sun-1: Sun at -1°, exposure 3.8
  color    elevation  up the picture
  #5d6774     15.20°           48.1%
  #847a61      5.60°            1.9%

Cloth 10.00 by 2.60 m, in squares of 2.00 m
  paint  color    kind  across      up      area
      1  #5d6774  sky     2.05    1.25     26.00
      2  #847a61  sky     2.05    0.05      0.00
  squares
  1 1 1 1 1
  1 1 1 1 1
  across  skyline
    0.00     0.00
    2.00     0.00
    4.00     0.00
    6.00     0.00
    8.00     0.00
   10.00     0.00

