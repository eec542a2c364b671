01-sun+2: Sun at 2°, exposure 5.6
  color    elevation  up the picture
  #99b0c8     25.75°           99.3%
  #c1cccd     12.75°           63.2%
  #ecd78a      2.25°           34.0%

Cloth 8.00 by 3.60 m, in squares of 1.00 m
  paint  color    kind  across      up      area
      1  #99b0c8  sky     1.63    3.58      2.40
      2  #c1cccd  sky     1.63    2.28      4.00
      3  #ecd78a  sky     1.63    1.23      0.00
      4  #f0bb5c  sky     6.88    0.98      0.10
      5  #f7ecb7  sky     3.48    1.53      1.30
      6  #dbd8b7  sky     1.48    1.53      1.75
      7  #d3d6d2  sky     3.48    2.53      2.00
      8  #a9bbcc  sky     2.48    3.33      4.40
      9  #e9e1b9  sky     2.48    1.53      1.28
     10  #ced1b6  sky     0.48    1.53      2.00
     11  #586a7c  land    1.53    1.13      0.12
     12  #d5a553  land    4.53    1.23      0.24
     13  #a18361  land    5.38    1.28      0.26
     14  #8c97a6  land    5.48    0.53      1.90
     15  #707174  land    6.38    1.03      0.38
     16  #b38c5b  land    3.38    1.38      0.33
     17  #7b93ab  land    1.48    0.48      5.37
  squares
     1    1    8    8    8    8    1    1
     8    2    2    7    7    2    2    8
    10 6/11 9/15 5/16 5/12 9/13 6/15   10
  4/17   17   17   17   14   14 4/17 4/17
  across  skyline
    0.00     0.90
    1.00     1.00
    2.00     1.25
    3.00     1.50
    4.00     1.15
    5.00     1.40
    6.00     1.15
    7.00     0.90
    8.00     0.90

