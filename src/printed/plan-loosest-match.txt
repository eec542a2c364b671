01-sun+4: Sun at 4°, exposure 4.8
  color    elevation  up the picture
  #90abc5     25.67°           99.1%
  #a2b9ca     19.00°           80.6%
  #b6c6cc     13.00°           63.9%
  #cfd5c4      7.00°           47.2%
  #dbd8b5      4.33°           39.8%
  #e5d89d      2.33°           34.3%

Cloth 12.00 by 5.40 m, in squares of 4.00 m
  paint  color    kind  across      up      area
      1  #90abc5  sky     2.45    5.35     11.20
      2  #a2b9ca  sky     2.45    4.35      0.00
      3  #b6c6cc  sky     2.45    3.45      5.60
      4  #cfd5c4  sky     2.45    2.55      0.00
      5  #dbd8b5  sky     2.45    2.15     18.66
      6  #e5d89d  sky     2.45    1.85      7.65
      7  #757976  land    2.15    1.65     18.70
  squares
    1   3   1
  5/7 6/7 5/7
  across  skyline
    0.00     1.40
    4.00     2.10
    8.00     2.00
   12.00     1.40

