// Feeds that fall behind, because their meters stop reading.
import random
import server/scenarios { wait, write_bytes_until }
import ./broker {
  announce, outages_after, receive, receive_last, restart_after_power_loss, send, set_clock, supply,
  with_server,
}
import ./samples { load_busy_table, load_tables, stall_feed }

with scenarios

type Lag = keeping_up | in_first_list | in_update

test "a subscriber that stops reading delays nobody, and misses a cancelled cut's reminder" {
  (staff, cancellation) = each(
    ("operator", "ANNOUNCE 2027-01-07T12:00 2027-04-07T00:00 0"),
    ("supplier", "EXEMPT area busy 2027-01-07T12:00 2027-04-07T00:00"),
    ("supplier", "EXEMPT meter m1 2027-01-07T12:00 2027-04-07T00:00"),
    ("supplier", "TABLE busy"),
    ("supplier", "METER m1 quiet"),
  )

  // With a lead of 1 no reminder falls due, so only the cancellation can wake the feed.
  lead = each(39, 1)
  with_server(() => {
    load_busy_table()
    supply("TABLE quiet")
    expect send("stalled", "SUBSCRIBE m1 {lead}") == "OK 0"
    set_clock("2027-01-07T12:00")
    wait(30s)

    // This update is more than the connection holds, so it's still being sent at 12:01.
    announce("2027-01-07T12:00 2027-04-07T00:00 1")
    wait(40s)
    expect send(staff, cancellation) == "OK"
    expect send("prompt", "SUBSCRIBE m1 39") == "OK 0"

    lines = receive("stalled")
    expect lines.size > 2 * (64 << 10)
    expect outages_after([lines]) == []
  })
}

test "a cut that's cancelled while its update is still being sent gets no reminder" {
  with_server(() => {
    load_busy_table()
    expect send("stalled", "SUBSCRIBE m1 40") == "OK 0"

    // The first cut is already within the lead time, and the connection can't hold the update.
    announce("2027-01-07T12:00 2027-04-07T00:00 1")
    announce("2027-01-07T12:00 2027-01-07T13:00 0")
    wait(30s)

    lines = receive("stalled")
    expect lines.ends_with("REMOVE 2027-01-07T12:40 2027-01-07T12:50")
    expect not lines.contains("REMIND")
  })
}

test "a subscriber that was slow to take an update still gets the reminder that follows it" {
  with_server(() => {
    load_busy_table()
    expect send("stalled", "SUBSCRIBE m1 40") == "OK 0"
    announce("2027-01-07T12:00 2027-04-07T00:00 1")
    wait(30s)

    reminders = receive("stalled").lines().filter(line => line.starts_with("REMIND"))
    expect reminders == ["REMIND 2027-01-07T12:40 2027-01-07T12:50"]
  })
}

test "a stalled feed ends when its meter is retired, though the name is used again" {
  (meter, area) = each(("m3", "soweto"), ("m4", "busy"))
  with_server(() => {
    _ = stall_feed(meter)
    supply("RETIRE {meter}")
    supply("METER {meter} {area}")

    lines = receive_last("stalled").lines()
    expect lines[0] == "UPDATE 2027-01-07T12:00 3888" and lines[3_889..] == ["BYE retired"]
    expect lines[1..3_889].all(line => line.ends_with(":10") or line.ends_with(":40"))

    expect send("new", "SUBSCRIBE {meter} 1") == send("anyone", "OUTAGES {meter}")
    expect send("new", "PING") == "PONG"
  })
}

test "a stalled feed carries on when its meter is moved" {
  with_server(() => {
    first_lines = stall_feed("m5")
    supply("METER m5 soweto")
    expect outages_after([first_lines, receive("stalled")])
      == outages_after([send("anyone", "OUTAGES m5")])
    expect send("stalled", "PING") == "PONG"
  })
}

test "however far behind it is, a feed ends just when its own meter has been retired" {
  lag = each(Lag.all)
  var rng = random.new(each(0..8))
  with_server(() => {
    load_tables()
    load_busy_table()
    if rng.below(2) == 0 { supply("RETIRE m1") }
    if rng.below(2) == 0 { restart_after_power_loss() }
    supply("METER m1 busy")

    var texts = List<Text>()
    if lag is not :in_first_list { texts.push(send("feed", "SUBSCRIBE m1 1")) }
    announce("2027-01-07T12:00 2027-04-07T00:00 1")
    if lag is :in_first_list {
      _ = write_bytes_until("feed", "SUBSCRIBE m1 1\n", 0s, _ => true)
    }

    var own_outages = send("anyone", "OUTAGES m1"), is_retired = false
    for _ in 0..3 {
      if lag is :keeping_up and not is_retired { texts.push(receive("feed")) }
      meter = ["m1", "m2"][rng.below(2)]
      if rng.below(2) == 0 {
        supply("RETIRE {meter}")
        is_retired = is_retired or meter == "m1"
      }

      supply("METER {meter} {["busy", "soweto", "langa"][rng.below(3)]}")
      if not is_retired and lag is :keeping_up { own_outages = send("anyone", "OUTAGES m1") }
    }

    if is_retired {
      // It has just what was being sent before then.
      rest = receive_last("feed")
      expect rest.ends_with("BYE retired")
      expect outages_after(texts + [rest.trim_suffix("BYE retired")])
        == outages_after([own_outages])
    } else {
      expect outages_after(texts + [receive("feed")])
        == outages_after([send("anyone", "OUTAGES m1")])
      expect send("feed", "PING") == "PONG"
    }
  })
}

test "a subscriber that takes nothing for a minute is dropped" {
  with_server(() => {
    load_busy_table()
    expect send("stalled", "SUBSCRIBE m1 1") == "OK 0"
    announce("2027-01-07T12:00 2027-04-07T00:00 1")
    wait(65s)
    _ = receive_last("stalled")
  })
}
