// Trips, the resets that clear them, and the list of sensors that would hold off a reset.
import server/scenarios { checkpoint, wait }
import ./helpers/harness { flags, readme_flags, restart_with, with_running_line, with_server }
import ./helpers/log { logged }

with scenarios

test "the log has each trip, with its cause and its sensor" {
  (reports, expected) = each(
    ("beam2 2 broken, beam1 2 broken", "cause:beam_broken sensor:beam2"),
    ("A1 2 broken, B1 2 broken", "cause:out_of_order sensor:B1"),
    ("A1 2 broken, A1 3 clear", "cause:cleared_early sensor:A1"),
    ("A1 2 broken, A2 2 broken", "cause:window_expired sensor:B1"),
    ("beam1 3 clear", "cause:missed_event sensor:beam1"),
  )
  with_running_line((sensors, _) => {
    since = checkpoint()
    sensors.send_each(reports)
    wait(5s)
    expect logged(since) == ["tripped {expected}"]
  })
}

test "a person stops the line until the curtain is clear and the panel resets it" {
  with_running_line((sensors, panel) => {
    sensors.expect_replies("beam2 2 broken", "ok tripped beam_broken")
    panel.expect_replies("reset 2", "refused tripped beam_broken")
    sensors.expect_replies("beam2 3 clear", "ok tripped beam_broken")
    panel.expect_replies("reset 2", "ignored tripped beam_broken")
    panel.expect_replies("reset 3", "ok guarding")
    expect sensors.ask("beam2 2 broken") == "beam2 3 ignored guarding"
  })
}

test "a reset waits for as many beams as --beams gives" {
  beams = each(1, 3)
  with_server(flags.replace("--beams 2", "--beams {beams}"), (sensors, panel) => {
    sensors.report_each("A1 A2 B1 B2", 1, "clear", "ok tripped startup")
    for beam in 1..=beams {
      panel.expect_replies("reset {beam}", "refused tripped startup")
      sensors.expect_replies("beam{beam} 1 clear", "ok tripped startup")
    }

    panel.expect_replies("reset 9", "ok guarding")
  })
}

test "a restart doesn't clear a trip" {
  with_running_line((sensors, panel) => {
    sensors.expect_replies("beam1 2 broken", "ok tripped beam_broken")
    restart_with(flags)
    panel.expect_replies("reset 2", "refused tripped startup")
  })
}

test "`sensors` lists what would hold off a reset in order, and changes nothing" {
  is_at_panel = each(false, true)
  with_server((sensors, panel) => {
    sensors.send_each("beam4096 1 broken, beam10 1 broken, beam9 1 clear, beam2 1 broken")
    sensors.send_each("B2 1 broken, A2 1 clear")

    since = checkpoint()
    list =
      "A1:unheard B1:unheard B2:broken beam1:unheard beam2:broken beam10:broken beam4096:broken"
    staff = if is_at_panel { panel } else { sensors }
    staff.expect_replies("sensors 5, sensors 5, sensors 0", "ok tripped startup {list}")
    expect logged(since).is_empty()
    panel.expect_replies("reset 0", "refused tripped startup")
  })
}

test "`sensors` counts those past the tenth" {
  with_server(readme_flags.replace("--beams 2", "--beams 20"), (sensors, _) => {
    expect sensors.ask("sensors 1")
      == "sensors 1 ok tripped startup A1:unheard A2:unheard B1:unheard B2:unheard beam1:unheard"
        + " beam2:unheard beam3:unheard beam4:unheard beam5:unheard beam6:unheard more:14"
  })
}
