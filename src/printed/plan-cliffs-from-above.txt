01-sun+6: Sun at 6°, exposure 4.5
  color    elevation  up the picture
  #b5cfdd      8.25°           95.1%
  #e0e0c3      1.25°           75.7%

Cloth 8.00 by 3.60 m, in squares of 1.00 m
  paint  color    kind  across      up      area
      1  #b5cfdd  sky     1.63    3.43      2.40
      2  #e0e0c3  sky     1.63    2.73      3.60
      3  #dae4e2  sky     3.48    3.33      2.35
      4  #9ea397  land    3.93    3.03      4.36
      5  #f6e7ad  land    5.48    2.38      1.94
      6  #4e657a  land    3.48    0.53     10.76
      7  #768288  land    3.48    2.53      2.53
  squares
    1   1   3 3/4 3/4   3   1   1
  2/5 2/5 2/4 2/7 2/7 2/5 2/5 2/5
    4   4   6   6   6   6   4   4
    6   6   6   6   6   6   6   7
  across  skyline
    0.00     2.45
    1.00     2.45
    2.00     2.45
    3.00     2.65
    4.00     3.10
    5.00     2.45
    6.00     2.45
    7.00     2.45
    8.00     2.45

