01-sun+2: Sun at 2°, exposure 5.2
  color    elevation  up the picture
  #92a8be     24.00°           90.5%
  #d4cfab      5.12°            0.4%

