// Reads the ridge's profile. Each line is a point of the crest, as two numbers of meters: how far
// it is to the right of straight ahead, and how high it is above the valley floor.

pub type Position = F64 where -500_000.0 <= it <= 500_000.0
pub type Height = F64 where 0.0 <= it <= 20_000.0

pub data Station { position: Position, height: Height }

pub type Profile { pub readonly stations: List<Station> }
  claim @stations.size >= 2
  claim every i in 1..@stations.size { @stations[i - 1].position < @stations[i].position }

pub table Problem | message: Str {
  not_a_point     | "expected a position and a height in meters, such as -2500 1340"
  too_far         | "the position has to be from -500000 to 500000"
  bad_height      | "the height has to be from 0 to 20000"
  out_of_order    | "each position has to be to the right of the one before"
}

pub type ProfileError = bad_line(number: Int, problem: Problem) | too_few_points

pub ProfileError is Shown {
  fn text(self) -> Text {
    match self {
      :bad_line(number, problem) => "line {number}: {problem.message}"
      :too_few_points => "a ridge needs at least two points"
    }
  }
}

const separators = ascii_set(" \t,")

pub fn parse(text: Str) -> Profile {
  var stations = List<Station>()

  // A spreadsheet may begin its file with a byte-order mark.
  for index, line in text.trim_prefix("\u{feff}").lines() {
    (content, _comment) = line.cut('#')
    if content.is_blank() { continue }

    station = parse_station(content) catch problem {
      fail ProfileError.bad_line(index + 1, problem)
    }

    if stations.last() is some(previous) and not (previous.position < station.position) {
      fail ProfileError.bad_line(index + 1, :out_of_order)
    }

    stations.push(station)
  }

  if stations.size < 2 { fail ProfileError.too_few_points }
  Profile { stations }
}

fn parse_station(line: Str) -> Station {
  numbers =
    line.split_in(separators).filter(word => not word.is_empty()).map(word => word.to_float())
  [some(position), some(height)] = numbers else fail Problem.not_a_point
  Station {
    position: Position.of(position) else fail Problem.too_far,
    height: Height.of(height) else fail Problem.bad_height,
  }
}
