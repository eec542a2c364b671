01-sun-2: Sun at -2°, exposure 9.0
  color    elevation  up the picture
  #7992c9     51.00°           87.1%
  #9aafd8     21.00°           44.3%
  #cdc5be      5.00°           21.4%

Cloth 18.00 by 3.50 m, in squares of 2.00 m
  paint  color    kind  across      up      area
      1  #7992c9  sky     3.65    3.05     21.00
      2  #9aafd8  sky     3.65    1.55     17.88
      3  #cdc5be  sky     3.65    0.75      8.54
      4  #e4e7ea  sky     0.95    1.05      6.00
      5  #93a2c4  land    0.95    0.35      6.20
      6  #5c6d91  land    8.85    0.55      0.99
  squares
    2   1   1   1   1   1   1   1   2
  4/5 3/5 2/5 2/5 3/6 2/5 2/5 3/5 4/5
  across  skyline
    0.00     0.50
    2.00     0.50
    4.00     0.50
    6.00     0.50
    8.00     0.60
   10.00     0.60
   12.00     0.50
   14.00     0.50
   16.00     0.50
   18.00     0.50

