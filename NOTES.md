# Notes

## Open questions about the spec
- **What are a color's "heights"?** I took them to be where it lies in the sky. The chart gives
  both the angle above the horizon and how far up the picture that is, which scales to any cloth.
- **Which part of the sky does a chart describe?** A twilight sky changes from side to side too. I
  read one upright strip, which the painter can move, so that the chart is a real gradient.
- **What if the picture has fewer rows of sky than the colors asked for?** The run is refused before
  anything is written. The other choices were a short chart or a padded one.
- **Is air in shadow black?** The spec only denies it *direct* sunlight, so the rest of the sky still
  lights it. Without that there would be next to no twilight.

## Rules that must always hold
1. Air in the shadow of the ridge or the planet gets no direct sunlight.
2. The pictures of a series share one exposure, unless I ask otherwise.
3. A chart has exactly the number of colors that I asked for.
4. Each color on a chart is really in that picture's sky, at the height given, and is never taken
   from the ridge, the ground or the sun's disc.
5. The tables are only a shortcut: the sky looks as it would if every ray were worked out in full.
6. If I make a mistake in the profile or an option, I'm told what it is, and nothing is written.
