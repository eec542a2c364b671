01-sun+2: Sun at 2°, exposure 5.2
  color    elevation  up the picture
  #d5cfa7      4.80°            1.9%

