// Where in the world a station is.

pub table Continent | code: Str {
  africa            | "AF"
  antarctica        | "AN"
  asia              | "AS"
  europe            | "EU"
  north_america     | "NA"
  oceania           | "OC"
  south_america     | "SA"
}

pub type CqZone = Int where 1 <= it <= 40
pub type ItuZone = Int where 1 <= it <= 90

// `region` is the region's position in the prefix file.
pub data Place { region: Size, continent: Continent, cq_zone: CqZone, itu_zone: ItuZone }

pub fn parse_continent(text: [u8]) -> Continent? {
  claim if result is some(continent) { continent.code.bytes == text.map(c => c.upper_ascii()) }

  Continent.all.first_where(continent => text.equals_no_case_ascii(continent.code))
}

pub fn parse_cq_zone(text: [u8]) -> CqZone? { CqZone.of(try text.parse_digits(10)) }
pub fn parse_itu_zone(text: [u8]) -> ItuZone? { ItuZone.of(try text.parse_digits(10)) }

// One of the ways in which a contest can divide up the world. Lists are numbered from 0.
pub type Division = region | continent | cq_zone | itu_zone | list(Size)

// Returns the number of the region, continent or zone that the place is in. Only an exchange can
// give a value from a list.
pub fn Place.area(self, division: Division) -> Int? {
  match division {
    :region => @region
    :continent => Int(@continent)
    :cq_zone => @cq_zone
    :itu_zone => @itu_zone
    :list(_) => none
  }
}

// Two places are in one area just when they have the same region, continent or zone.
pub proof fn areas_follow_the_division(a: Place, b: Place) {
  claim (a.area(:region) == b.area(:region)) == (a.region == b.region)
  claim (a.area(:continent) == b.area(:continent)) == (a.continent == b.continent)
  claim (a.area(:cq_zone) == b.area(:cq_zone)) == (a.cq_zone == b.cq_zone)
  claim (a.area(:itu_zone) == b.area(:itu_zone)) == (a.itu_zone == b.itu_zone)
}
