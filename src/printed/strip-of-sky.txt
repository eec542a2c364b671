01-sun-3: Sun at -3°, exposure 9.9
  color    elevation  up the picture
  #e1dae2     16.83°           99.9%
  #e2dbe3     16.73°           99.5%
  #e2dae2     16.63°           99.2%

