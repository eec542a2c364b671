01-sun-2: Sun at -2°, exposure 7.5
  color    elevation  up the picture
  #bcbfc3     10.25°           12.5%

