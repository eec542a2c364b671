01-sun+6: Sun at 6°, exposure 3.9
  color    elevation  up the picture
  #8ea7be     20.25°           84.0%
  #ccceb3      4.25°           39.6%

Cloth 8.00 by 3.60 m, in squares of 2.00 m
  paint  color    kind  across      up      area
      1  #8ea7be  sky     1.63    3.03     12.80
      2  #ccceb3  sky     1.63    1.43      0.00
      3  #f9e89c  sky     4.98    1.03      4.19
      4  #dec98c  sky     0.98    1.03      4.20
      5  #dac186  land    0.98    0.88      3.38
      6  #f9e795  land    3.13    0.88      3.17
  squares
    1   1   1   1
  4/5 3/6 3/6 4/5
  across  skyline
    0.00     0.90
    2.00     0.90
    4.00     0.90
    6.00     0.90
    8.00     0.90

