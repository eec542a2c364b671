01-sun+9: Sun at 9°, exposure 3.9
  color    elevation  up the picture
  #8eaac9     24.25°           95.1%
  #a5bdcf     15.25°           70.1%
  #beced1      8.25°           50.7%
  #d8dac4      3.25°           36.8%

02-sun+2: Sun at 2°, exposure 3.9
  color    elevation  up the picture
  #718499     24.25°           95.1%
  #88969d     15.25°           70.1%
  #9fa598      8.25°           50.7%
  #bdab72      3.25°           36.8%

03-sun-4: Sun at -4°, exposure 3.9
  color    elevation  up the picture
  #24273d     24.25°           95.1%
  #323141     15.25°           70.1%
  #473d3e      8.25°           50.7%
  #604327      3.25°           36.8%

