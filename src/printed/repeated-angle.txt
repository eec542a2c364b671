01-sun+2: Sun at 2°, exposure 5.6
  color    elevation  up the picture
  #99b0c8     25.75°           99.3%
  #a3b7cb     22.25°           89.6%
  #acbecc     18.75°           79.9%
  #c1cccd     12.75°           63.2%
  #cad2c9      9.25°           53.5%
  #d8d8bf      6.25°           45.1%
  #ecd78a      2.25°           34.0%

02-sun+2: Sun at 2°, exposure 5.6
  color    elevation  up the picture
  #99b0c8     25.75°           99.3%
  #a3b7cb     22.25°           89.6%
  #acbecc     18.75°           79.9%
  #c1cccd     12.75°           63.2%
  #cad2c9      9.25°           53.5%
  #d8d8bf      6.25°           45.1%
  #ecd78a      2.25°           34.0%

