test "a defied road is named once, whether one end is defiant or both" {
  var enacted = Laws {}
  enacted.enact(:pave(:causeway))
  ends = [Province.emberley, :fenmarch]
  defiant = each(ends[..1], ends[1..], ends[..])
  expect defied(enacted, enacted.defied_by(defiant))
    == "  Defied, but still the law: the Emberley-Fenmarch paving.\n"
  expect defied(enacted, enacted.defied_by([:dunwold])) == ""
}

test "defied fences come before roads, each in alphabetical order" (
  enacted: Laws,
  defiant: List<Province>,
) {
  var fences = List<Text>(), roads = List<Text>()
  for town in defiant {
    if enacted.is_enclosed(town) { fences.push_unique("{town.title}'s fences") }
    for road in Road.all.filter(road => road.touches(town) and enacted.is_paved(road)) {
      roads.push_unique("the {road.title()} paving")
    }
  }

  names = fences.sorted() + roads.sorted()
  expect prose.unwrap_items(defied(enacted, enacted.defied_by(defiant)))
    == if names.is_empty() { "" } else { "  Defied, but still the law: {prose.series(names)}.\n" }
}
