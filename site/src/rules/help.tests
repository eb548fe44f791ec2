import json
import ./amending { amended }
import ./calls { Report }
import ./fixtures { march, march_trip, the_bend, watching }

type Event =
  | call(needs_help: Bool, is_check_in: Bool)
  | come_home(needs_help: Bool)
  | stand_down
  | take_back
  | amend
  | reload

// The model has a letter for each call: H is an open call for help, and x is any other. It's
// followed by a full stop if the call brought the team home.
test "the alarm for help matches a model, whatever the office does" (events: List<Event>) {
  var kept = watching(march_trip()), model = List<Text>()
  for event in events {
    (day, is_away) = (kept.answered(), not model.any(call => call.ends_with(".")))
    match event {
      :call(needs_help, is_check_in) if is_away => {
        check_in: Size? = if is_check_in { day } else { none }
        expect kept.log(Report { at: march(day, 19), point: the_bend(), needs_help, check_in })
        model.push(if needs_help { "H" } else { "x" })
      }
      :come_home(needs_help) if is_away => {
        at = march(day, 9)
        expect kept.log(Report { at, point: :at("Base"), needs_help, is_home_for_good: true })
        model.push(if needs_help { "H." } else { "x." })
      }
      :stand_down => {
        kept.stand_down(march(day, 20))
        model = model.map(call => call.replace("H", "x"))
      }
      :take_back => {
        kept.take_back_last_call()
        _ = model.pop()
      }
      :amend if is_away => kept = amended(kept, kept.filed) else panic("it can be amended")
      else => kept = json.decode<Watch>(json.encode(kept))
    }

    expect needs_help(kept) == (model.any(call => call.has('H')) and not model.has("x."))
  }
}
