// A plain model of the design language, which works on rows of text as README.md describes it.

pub type Picture = List<Text>
pub type Way = across | down
pub type Place = sides | ends | around
pub type Times = Int where 1 <= it <= 3

// The steps that name another shape all name one that's called `other`.
pub type Step =
  | repeat(Times, Way, Bool)
  | mirror(Way, Bool)
  | flip(Way)
  | beside
  | above
  | border(Place)

pub fn Step.written(self) -> Text {
  match self {
    :repeat(times, way, shares) => "repeat {times} {way.name}{sharing(shares)}"
    :mirror(way, shares) => "mirror {way.name}{sharing(shares)}"
    :flip(way) => "flip {way.name}"
    :beside => "beside other"
    :above => "above other"
    :border(place) => "border other {place.name}"
  }
}

fn sharing(shares: Bool) -> Str {
  if shares { " sharing edge" } else { "" }
}

// Returns none if the step is a mistake.
pub fn Step.taken(self, rows: Picture, other: Picture) -> Picture? {
  match self {
    :repeat(times, :down, shares) => {
      if shares and times > 1 and rows[0] != rows[rows.size - 1] { return none }
      var all = copy rows
      for _ in 1..times {
        all.extend(rows[if shares { 1 } else { 0 }..])
      }

      all
    }
    :mirror(:down, shares) => rows + rows.reversed()[if shares { 1 } else { 0 }..]
    :flip(:down) => rows.reversed()
    :above => if rows[0].size == other[0].size { rows + other } else { none }
    :border(:ends) => {
      band: Picture = other.map(row => row.repeat(rows[0].size)[..rows[0].size])
      band + rows + band.reversed()
    }
    :border(:around) => Step.border(:ends).taken(try Step.border(:sides).taken(rows, other), other)
    :repeat(times, :across, shares) => sideways(:repeat(times, :down, shares), rows, other)
    :mirror(:across, shares) => sideways(:mirror(:down, shares), rows, other)
    :flip(:across) => sideways(:flip(:down), rows, other)
    :beside => sideways(:above, rows, other)
    :border(:sides) => sideways(:border(:ends), rows, other)
  }
}

fn sideways(step: Step, rows: Picture, other: Picture) -> Picture? {
  columns(try step.taken(columns(rows), columns(other)))
}

fn columns(rows: Picture) -> Picture {
  List.filled_by(rows[0].size, at => rows.map(row => row[at..at + 1]).join(""))
}
