// Random commands, for which the broker has to agree with the model in ../model.tests.
import random
import server/scenarios { close }
import ../model { Display, Model, Outlook, stamp }
import ./broker { restart_after_power_loss, send, set_clock, supply, with_server }

with scenarios

// Sets the clock to the model's minute 0, and gives both it and the broker random tables and
// meters.
fn start_model(edit rng: random.Rng) -> Model {
  var expected = Model.new()
  set_clock(stamp(0))
  for area in model.areas { supply(expected.load_table(edit rng, area)) }
  for meter in model.meters { supply(expected.place(edit rng, meter)) }
  expected
}

fn stamps(outages: [(Int, Int)]) -> List<(Text, Text)> {
  outages.map(((start, end)) => (stamp(start), stamp(end)))
}

test "through random commands, every meter has the model's outages and reminders" {
  set_time_limit(120s)
  seed = each(0..20)
  var rng = random.new(seed)
  with_server(() => {
    var expected = start_model(edit rng), now = 0

    // Each has a meter, a lead and a margin. Margins of 45 and 60 often make two outages touch.
    feeds = [("a", 1, 0), ("b", 90, 0), ("c", 600, 0), ("a", 600, 60), ("b", 29, 1), ("c", 90, 45)]
    var displays = List.filled(6, Display.new()), reminded = List.filled(6, List<Int>())
    var outlooks = feeds.map(((meter, _, margin)) => Outlook.new(meter, margin))
    for at, (meter, lead, margin) in feeds {
      words = if margin == 0 { "{meter} {lead}" } else { "{meter} {lead} {margin}" }
      expect send("feed {at}", "SUBSCRIBE {words}") == "OK 0"
    }

    for _ in 0..60 {
      match rng.below(10) {
        0 => supply(expected.load_table(edit rng, model.areas[rng.below(2)]))
        1 => supply(expected.place(edit rng, model.meters[rng.below(3)]))
        2 => supply(expected.exempt(edit rng))
        3 if seed >= 12 => now -= min([1, 29, 60, 120][rng.below(4)], now)
        3..=5 => now += [1, 29, 30, 60, 119, 120][rng.below(6)]
        6 | 7 => expect send("operator", expected.announce(edit rng)) == "OK"
        else => {
          (line, reply) = expected.operate(edit rng, now)
          expect send("operator", line) == reply
        }
      }

      set_clock(stamp(now))
      for at, (_, lead, _) in feeds {
        // The ping makes the broker look at the clock, which has jumped.
        reminders = displays[at].read(send("feed {at}", "PING"))
        outlooks[at].follow(expected, now)
        coming = outlooks[at].outages(now)
        expect displays[at].outages.filter(((_, end)) => end > stamp(now)) == stamps(coming)

        soon = coming.filter(((start, _)) => now < start <= now + lead)
        expect reminders == stamps(soon.filter(((start, _)) => not reminded[at].has(start)))

        // The clock may go back, so an outage that has begun or ended still counts as reminded.
        starts = outlooks[at].outages(0).map(((start, _)) => start)
        reminded[at] = starts.filter(start => {
          start <= now + lead and (now < start or reminded[at].has(start))
        })
      }
    }
  })
}

test "through random commands and power failures, STAGES and OUTAGES give the model's replies" {
  var rng = random.new(each(0..8))
  with_server(() => {
    var expected = start_model(edit rng), now = 0

    for _ in 0..50 {
      meter = model.meters[rng.below(3)]
      match rng.below(10) {
        0 => supply(expected.load_table(edit rng, model.areas[rng.below(2)]))
        1 => supply(expected.place(edit rng, meter))
        2 => {
          supply(expected.retire(meter))
          supply(expected.place(edit rng, meter))
        }
        3..=5 => supply(expected.exempt(edit rng))
        6 => now += [1, 119, 120, 360][rng.below(4)]
        else => expect send("operator", expected.announce(edit rng)) == "OK"
      }

      if rng.below(4) == 0 { restart_after_power_loss() }
      set_clock(stamp(now))
      expect send("anyone", "STAGES") == expected.stages(now)
      for name in model.meters {
        coming = stamps(expected.outages(name, now))
        lines = coming.map(((start, end)) => "\n{start} {end}")
        expect send("anyone", "OUTAGES {name}") == "OK {lines.size}{lines.join("")}"
      }

      close("anyone")
    }
  })
}

test "through random statements and withdrawals, previews and lists give the model's replies" {
  set_time_limit(120s)
  var rng = random.new(each(0..4))
  with_server(() => {
    var expected = start_model(edit rng), now = 0
    for _ in 0..4 { supply(expected.exempt(edit rng)) }

    // This is long enough for statements to be forgotten, and their names used again.
    for _ in 0..300 {
      if rng.below(20) == 0 {
        now += [1, 119, 120][rng.below(3)]
        set_clock(stamp(now))
        restart_after_power_loss()
      }

      set_clock(stamp(now))
      before = copy expected
      (line, reply) = expected.operate(edit rng, now)
      expect send("operator", "PREVIEW {line}")
        == if reply == "OK" { before.preview(expected, now) } else { reply }
      expect send("operator", line) == reply
      expect send("operator", "STAGES") == expected.stages(now)
      expect send("operator", "STATEMENTS") == expected.remembered()
    }
  })
}
