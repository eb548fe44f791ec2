import time
import ./rules/templates

test "opening a place and saving it changes nothing" {
  river = templates.example(time.Date { year: 2027, month: 1, day: 1 }).river
  for index, reach in river.reaches {
    expect Draft.of(river, index + 1).finish(river, index + 1) == reach
  }
}
