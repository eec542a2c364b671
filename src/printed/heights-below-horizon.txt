01-sun+4: Sun at 4°, exposure 4.9
  color    elevation  up the picture
  #bbcbc3      6.50°           45.8%
  #e0c07d     -0.10°           27.5%

02-sun-1: Sun at -1°, exposure 7.5
  color    elevation  up the picture
  #d0cfc2      6.50°           45.8%
  #cf8e7c     -0.10°           27.5%

