// Where in the world a station is.

pub table Continent | code: Str {
  africa            | "AF"
  antarctica        | "AN"
  asia              | "AS"
  europe            | "EU"
  north_america     | "NA"
  oceania           | "OC"
  south_america     | "SA"
}

pub type CqZone = Int where 1 <= it <= 40
pub type ItuZone = Int where 1 <= it <= 90

// `region` is the region's position in the prefix file.
pub data Place { region: Size, continent: Continent, cq_zone: CqZone, itu_zone: ItuZone }

pub fn parse_continent(text: [u8]) -> Continent? {
  claim if result is some(continent) { continent.code.bytes == text.map(c => c.upper_ascii()) }

  Continent.all.first_where(continent => text.equals_no_case_ascii(continent.code))
}

pub fn parse_cq_zone(text: [u8]) -> CqZone? { CqZone.of(try text.parse_digits(10)) }
pub fn parse_itu_zone(text: [u8]) -> ItuZone? { ItuZone.of(try text.parse_digits(10)) }

// README.md's AREA, which is a way to divide up the world. Germany is one value of the area
// `region`. Lists are numbered from 0.
pub type Area = region | continent | cq_zone | itu_zone | list(Size)

// Returns the number of the region, continent or zone that the place is in. Only an exchange can
// give a value from a list.
pub fn Place.value_of(self, area: Area) -> Int? {
  match area {
    :region => @region
    :continent => Int(@continent)
    :cq_zone => @cq_zone
    :itu_zone => @itu_zone
    :list(_) => none
  }
}

// Two places have one value of an area just when they have the same region, continent or zone.
pub proof fn values_follow_the_area(a: Place, b: Place) {
  claim (a.value_of(:region) == b.value_of(:region)) == (a.region == b.region)
  claim (a.value_of(:continent) == b.value_of(:continent)) == (a.continent == b.continent)
  claim (a.value_of(:cq_zone) == b.value_of(:cq_zone)) == (a.cq_zone == b.cq_zone)
  claim (a.value_of(:itu_zone) == b.value_of(:itu_zone)) == (a.itu_zone == b.itu_zone)
}
