01-sun+6: Sun at 6°, exposure 4.1
  color    elevation  up the picture
  #c0baa9     20.25°           84.0%
  #dcba79      4.25°           39.6%

