fn in_region(region: Size) -> Place {
  Place { region, continent: :europe, cq_zone: 14, itu_zone: 27 }
}

fn region_of(call: Str) -> Size? {
  var prefixes = Prefixes()
  prefixes.put("KH6".bytes, is_full_call: false, place: in_region(1))
  prefixes.put("K".bytes, is_full_call: false, place: in_region(0))
  prefixes.put("KH6XYZ".bytes, is_full_call: false, place: in_region(2))
  prefixes.put("KH6XYZ".bytes, is_full_call: true, place: in_region(3))
  prefixes.put("W1AW".bytes, is_full_call: true, place: in_region(4))
  prefixes.locate(Query.of_one_part(call))?.region
}

test region_of {
  "K1ABC"   => some(0)
  "KH2A"    => some(0)
  "KH6A"    => some(1)
  "KH6"     => some(1)
  "KH6XYZ"  => some(3)
  "KH6XYZA" => some(2)
  "W1AW"    => some(4)
  "W1AWA"   => none
  "W1A"     => none
  ""        => none
}
