expect [0, 605, 1439, 1440, 3000].map(clock)
  == ["00:00", "10:05", "23:59", "00:00 next day", "02:00, 2 days later"]

expect [59, 60, 61, 3000].map(span) == ["59 min", "1 h", "1 h 1 min", "2 days 2 h"]
expect date(time.Date { year: 2027, month: 2, day: 14 }) == "Sun 14 Feb"
expect position(Position { latitude: 1.5, longitude: -60.25 }) == "1.5000° N, 60.2500° W"
expect nights([]) == "" and nights([2]) == "Night 2" and nights([1, 3, 4, 5]) == "Nights 1, 3–5"
