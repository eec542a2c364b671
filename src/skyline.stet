// Finds the top of the land in each column of a picture.
import parallel
import ./planet { Direction }
import ./row_search { RowSearch }
import ./scene { Scene }
import ./view { View }

// The column's highest row whose middle shows land, or the picture's height if there's none.
//
// The two searches agree unless the column's middle runs exactly down the edge of a cliff. Rounding
// then mixes land with sky, and halving can stop lower down. So a caller that swapped its search
// would change some skylines or exposures.
pub fn land_top(scene: Scene, view: View, sun: Direction, column: Int, search: RowSearch) -> Int {
  search.first_row(0, view.height, row => {
    scene.surface_toward(view.look_through(column, row), sun).is_land()
  })
}

// The skyline as a plan gives it: for each column, the pixels from the bottom edge up to it.
pub fn heights(scene: Scene, view: View, sun: Direction) -> List<Int> {
  parallel.filled_by(view.width, column => {
    view.height - land_top(scene, view, sun, column, :row_by_row)
  })
}
