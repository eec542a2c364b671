01-sun+2: Sun at 2°, exposure 5.6
  color    elevation  up the picture
  #98b0c8     25.90°           99.7%
  #99b0c8     25.50°           98.6%
  #a8bbcc     20.10°           83.6%
  #adbfcd     18.50°           79.2%
  #cbd1cb     10.30°           56.4%
  #ddd9b6      5.10°           41.9%
  #e7d99e      3.30°           36.9%
  #ebd88f      2.50°           34.7%

