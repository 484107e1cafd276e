expect road_between(:fenmarch, :emberley) == :causeway
expect road_between(:ashfell, :inchport) is none
expect road_between(:ashfell, :ashfell) is none
expect distance(:town(:ashfell), :town(:inchport)) == 27 + 24 + 18 + 27
expect Road.causeway.place_at(9).province() == :emberley
expect Road.causeway.place_at(10).province() == :fenmarch

// `distance` and `first_leg` rely on this when both places are on one road.
test "each road is the only shortest way between its ends" {
  road = each(Road.all)
  for town in Province.all.filter(town => not road.touches(town)) {
    detour = distance(:town(road.start), :town(town)) + distance(:town(town), :town(road.end))
    expect detour > road.leagues
  }
}

test "a stage brings a rider nearer by just the leagues ridden" {
  places = Road.all.flat_map(road => [0, 1, 9, road.leagues].map(mark => road.place_at(mark)))
  for from in places {
    for goal in places {
      stage = stage_toward(from, goal, _ => 5)
      expect distance(stage.end, goal) == distance(from, goal) - stage.leagues
      expect stage.leagues == 5 or stage.end == goal or stage.end is :town(_)
      expect (stage.leagues == 0) == (from == goal)
    }
  }
}
