01-sun+6: Sun at 6°, exposure 4.3
  color    elevation  up the picture
  #8ca8c5     25.73°           99.3%
  #e1daad      2.27°           34.6%

Cloth 10.50 by 4.76 m, in squares of 2.00 m
  paint  color    kind  across      up      area
      1  #8ca8c5  sky     2.14    4.73     17.00
      2  #e1daad  sky     2.14    1.65      1.37
      3  #d7dcd4  sky     5.01    2.98     11.63
      4  #e2c788  sky     0.95    1.30      3.09
      5  #798d9c  land    1.02    1.02      4.77
      6  #c8b798  land   10.26    1.02      3.81
      7  #a6a593  land    6.97    1.02      6.44
  squares
    1   1   1   1   1   1
    1   3   3   3   1   1
  4/5 2/7 2/6 2/7 4/5 4/6
  across  skyline
    0.00     1.19
    2.00     1.54
    4.00     1.96
    6.00     1.75
    8.00     1.54
   10.00     1.19
   10.50     1.19

02-sun-1: Sun at -1°, exposure 4.3
  color    elevation  up the picture
  #53617b     25.73°           99.3%
  #a57b40      2.27°           34.6%

Cloth 10.50 by 4.76 m, in squares of 2.00 m
  paint  color    kind  across      up      area
      1  #53617b  sky     2.14    4.73     13.02
      2  #a57b40  sky     2.14    1.65      0.89
      3  #6e4541  sky     0.95    1.30      3.09
      4  #86898a  sky     5.01    2.98     15.64
      5  #c78e3d  sky     5.29    1.65      0.49
      6  #394457  land    1.02    1.02     15.02
  squares
    1   1   1   1   1   1
    1   4   4   4   4   1
  3/6 2/6 5/6 2/6 3/6 3/6
  across  skyline
    0.00     1.19
    2.00     1.54
    4.00     1.96
    6.00     1.75
    8.00     1.54
   10.00     1.19
   10.50     1.19

