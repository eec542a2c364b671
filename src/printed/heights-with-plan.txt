01-sun+2: Sun at 2°, exposure 5.6
  color    elevation  up the picture
  #a3b7cb     22.25°           89.6%
  #c3cdcc     12.25°           61.8%
  #e2d9ac      4.25°           39.6%

Cloth 8.00 by 3.60 m, in squares of 2.00 m
  paint  color    kind  across      up      area
      1  #a3b7cb  sky     1.63    3.23      6.40
      2  #c3cdcc  sky     1.63    2.23      6.40
      3  #e2d9ac  sky     1.63    1.43      2.58
      4  #f0c262  sky     6.98    1.03      3.84
      5  #566a7d  land    1.03    0.98      6.19
      6  #a18261  land    4.98    1.03      2.39
  squares
    1   2   2   1
  4/5 3/5 3/6 4/5
  across  skyline
    0.00     0.90
    2.00     1.25
    4.00     1.15
    6.00     1.15
    8.00     0.90

