import random
import ./helpers
import ./profile_file
import ./random_bindings { Pace }
import ./recording { Event }
import ./replay

// The gestures start on line 3.
fn refusals(gestures: [Str]) -> List<Text> {
  lines = gestures.map(gesture => "{gesture} -> tap a\n").join("")
  _ = check(profile_file.parse("switches sip puff left\nmode walk\n{lines}")) catch e {
    return e.problems.map(found => "{found.line else 0}: {found.message}")
  }

  []
}

test "overlapping bindings are refused with an example" {
  expect refusals(["puff, sip", "left", "puff 100ms..1s, press sip"]) == [
    "5: in mode walk, 'puff 100ms..1s, press sip' and 'puff, sip' (line 3) both match "
      + "puff for 250 ms, then sip for 200 ms",
  ]
  expect refusals(["hold sip", "hold sip 1s"])
    == ["4: in mode walk, 'hold sip 1s' and 'hold sip' (line 3) both match sip for 1100 ms"]
  expect refusals(["left+sip", "sip+left"])
    == ["4: in mode walk, 'sip+left' and 'left+sip' (line 3) both match left+sip for 200 ms"]
}

test "an example has every stroke, and a combination's switches in one order" {
  expect refusals(["sip, hold left+puff", "left", "sip, puff+left 300ms..800ms"]) == [
    "5: in mode walk, 'sip, puff+left 300ms..800ms' and 'sip, hold left+puff' (line 3) both match "
      + "sip for 200 ms, then left+puff for 600 ms",
  ]
}

test "each repeat is reported once" { expect refusals(["sip", "sip", "sip"]).size == 2 }

test "bindings that can be told apart are accepted" {
  expect refusals(["sip", "sip 400ms..1s", "hold sip 1s", "sip, sip", "sip+left"]).is_empty()
}

test "two modes can bind the same gesture" {
  _ = check(profile_file.parse("switches sip\nmode a\nsip -> mode b\nmode b\nsip -> mode a"))
}

// Does what an example such as "a+b for 350 ms, then c for 200 ms" says.
fn performed(example: Str) -> List<Event> {
  var events = List<Event>(), time = 0
  for stroke in example.split_text(", then ") {
    [names, "for", length, "ms"] = stroke.words().list() else panic("'{stroke}' isn't a stroke")
    events += names.split('+').map(switch => Event { time, switch, direction: :down })
    time += length.to_int() else panic("'{length}' isn't a length")
    events += names.split('+').map(switch => Event { time, switch, direction: :up })
  }

  events
}

test "a printed example fires either binding, once the other is taken out" {
  pace = each(Pace.all)
  var rng = random.new(1), refused = 0
  for _ in 0..10_000 {
    times = random_bindings.times_at(edit rng, pace)
    start = "switches a b c\nset hold {times.strokes[2]}ms\nmode one\n"
    pair = List.filled_by(2, _ => "{random_bindings.any_gesture(edit rng, times, 3)} -> tap x\n")
    _ = check(profile_file.parse(start + pair.join(""))) catch e {
      refused += 1
      example = e.problems[0].message.cut_text(" both match ").1 else panic("there's no example")
      for line in pair {
        entries = replay.run(helpers.compiled(start + line), performed(example)).entries
        expect entries.size == 1 and entries[0].cause is :fired(_, _)
      }

      continue
    }
  }

  expect refused > 100
}
