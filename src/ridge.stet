// The ridge and its shadow. Like a flat on a stage, it's an upright sheet that's cut to the
// profile, and it stands square across the view.
import vectors { vec3 }
import ./planet { Direction, Point, Ray }
import ./profile { Profile, Station }

pub type Distance = F64 where 1.0 <= it <= 500_000.0, "has to be from 1 to 500000 meters"

// The way that the side which the painter sees is facing.
pub const facing: Direction = vec3(0.0, -1.0, 0.0)

// A straight piece of the outline cuts under the planet's curve. At this length that's by 2 cm.
const longest_piece = 1_000.0

// The outline goes from left to right. It starts and ends on the ground, so a profile whose end is
// higher than that ends in a cliff.
pub type Ridge { distance: F64, pub readonly outline: List<Point>, summit_z: F64 }

pub fn Ridge.new(profile: Profile, distance: Distance) -> Ridge {
  stations = profile.stations
  var outline: List<Point> = [point_on_sheet(stations[0].position, 0.0, distance)]
  for i in 1..stations.size {
    outline.append(corners_from(stations[i - 1], stations[i], distance))
  }

  last = stations[stations.size - 1]
  outline.push(point_on_sheet(last.position, last.height, distance))
  outline.push(point_on_sheet(last.position, 0.0, distance))

  var summit_z = 0.0
  for corner in outline { summit_z = max(summit_z, corner.z) }
  Ridge { distance, outline, summit_z }
}

// Divides the crest between two stations into pieces, and returns where each one begins.
fn corners_from(left: Station, right: Station, distance: F64) -> List<Point> {
  length = right.position - left.position
  pieces = 1 + ((length / longest_piece).to_int() else panic("positions are numbers"))
  List.filled_by(pieces, piece => {
    share = F64(piece) / F64(pieces)
    height = left.height + (right.height - left.height) * share
    point_on_sheet(left.position + length * share, height, distance)
  })
}

// The planet curves away, so a far point is lower than its height would suggest.
fn point_on_sheet(position: F64, height: F64, distance: F64) -> Point {
  from_center = planet.radius + height
  z = (from_center * from_center - position * position - distance * distance).sqrt()
  vec3(position, distance, z)
}

// Returns how far along the ray the ridge is, if the ray meets it. The ground may come first.
pub fn Ridge.distance_along(self, ray: Ray) -> F64? {
  if ray.direction.y == 0.0 { return none }
  distance = (@distance - ray.origin.y) / ray.direction.y
  if distance > 0.0 and @covers(ray.at(distance)) { distance } else { none }
}

// Takes a point in the sheet's plane.
fn Ridge.covers(self, point: Point) -> Bool {
  if point.z >= @summit_z { return false }
  next = @outline.partition_point(corner => corner.x <= point.x)
  if next == 0 or next == @outline.size { return false }

  left = @outline[next - 1]
  right = @outline[next]
  point.z < left.z + (right.z - left.z) * (point.x - left.x) / (right.x - left.x)
}

pub fn Ridge.shades(self, point: Point, sun: Direction) -> Bool {
  @distance_along(Ray { origin: point, direction: sun }) is not none
}

// Returns the distances along the ray's line from which the sun is just on the ridge's outline.
// Above the ground, a ray can't pass into or out of the ridge's shadow anywhere else.
pub fn Ridge.shadow_edges(self, ray: Ray, sun: Direction) -> List<F64> {
  // The sunbeams that touch the ray make a plane, and each edge is where the outline crosses it.
  normal = ray.direction.cross(sun)
  var edges = List<F64>(), side_before = (@outline[0] - ray.origin).dot(normal)
  for i in 1..@outline.size {
    side = (@outline[i] - ray.origin).dot(normal)
    if (side < 0.0) != (side_before < 0.0) {
      crossing = @outline[i - 1].mix(@outline[i], side_before / (side_before - side))
      edges.push((crossing - ray.origin).cross(sun).dot(normal) / normal.length_squared())
    }

    side_before = side
  }

  edges
}
