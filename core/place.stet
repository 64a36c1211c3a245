// Where in the world a station is.

pub table Continent | code: Str {
  africa            | "AF"
  antarctica        | "AN"
  asia              | "AS"
  europe            | "EU"
  north_america     | "NA"
  oceania           | "OC"
  south_america     | "SA"
}

pub type CqZone = Int where 1 <= it <= 40
pub type ItuZone = Int where 1 <= it <= 90

// `region` is the region's position in the prefix file.
pub data Place { region: Size, continent: Continent, cq_zone: CqZone, itu_zone: ItuZone }
