import ./fixtures { small_trip }
import ./templates

fn distances(river: River) -> List<(Text, Int)> {
  List
    .filled_by(river.place_count(), place => (river.name(place), river.km_from_base(place)))
    .sorted()
}

test "a stop on any reach leaves every other place where it was" {
  place = each(1..=6)
  trip = templates.example(small_trip().start)
  split = with_stop_before(trip, place, Place { name: "Stop" }, 10)
  expect distances(split.river).filter(it => it.0 != "Stop") == distances(trip.river)
  expect split.river.km_from_base(place)
    == trip.river.km_from_base(trip.river.reaches[place - 1].from) + 10
}

test "removing a place leaves the branch that's listed after it" {
  var trip = templates.example(small_trip().start)
  trip.days[1].destination = 4
  trip = with_stop_before(trip, 6, Place { name: "Stop" }, 10)
  expect distances(without_place(trip, 5).river)
    == distances(trip.river).filter(it => it.0 != "Castanhal plot")
}

test "a name is taken whatever its case, but not by the place that has it" {
  river = small_trip().river
  expect is_name_taken(river, "VILLAGE", none) and is_name_taken(river, "base", 1)
  expect not is_name_taken(river, "Village", 1)
}
