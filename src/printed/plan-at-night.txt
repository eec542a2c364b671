01-sun-40: Sun at -40°, exposure 0.0
  color    elevation  up the picture
  #000000      2.60°           96.7%
  #000000      0.20°           76.7%

Cloth 4.00 by 0.60 m, in squares of 0.80 m
  paint  color    kind  across      up      area
      1  #000000  sky     0.02    0.58      0.24
      2  #000000  sky     0.02    0.46      0.00
      3  #000000  land    0.38    0.30      1.82
  squares
  1/3 1/3 1/3 1/3 1/3
  across  skyline
    0.00     0.40
    0.80     0.56
    1.60     0.60
    2.40     0.60
    3.20     0.48
    4.00     0.40

