01-sun+20: Sun at 20°, exposure 3.0
  color    elevation  up the picture
  #b5c4d3     19.99°           49.2%

Cloth 3.00 by 3.00 m, in squares of 0.50 m
  paint  color    kind  across      up      area
      1  #b5c4d3  sky     0.03    1.48      6.69
  squares
  1 1 1 1 1 1
  1 1 1 1 1 1
  1 1 - - 1 1
  1 1 - - 1 1
  1 1 1 1 1 1
  1 1 1 1 1 1
  across  skyline
    0.00     0.00
    0.50     0.00
    1.00     0.00
    1.50     0.00
    2.00     0.00
    2.50     0.00
    3.00     0.00

