// The command, on shows that come near the edges of the permitted bands.
import server/scenarios { CommandResult, run_command }
import ./main { check_run, with_tool }
import ./sample_files { commentator, derby, microphone, range }

test "with a band_edge of 0, a commentator moves to the very edge for a guest" with scenarios {
  lead = commentator("Lead", range("500", "501"), 1000)
  show =
    derby([range("500", "501")], [lead, microphone("Guest", range("500", "500"))], band_edge: 0)
  sheets = """
    Derby
    2 of 2 devices placed. Frequencies are in MHz.

    == Booth ==
    Device  Kind                   Tune to  Spares
    Lead    commentary microphone  501.000  none
    Guest   microphone             500.000  none
    """

  with_tool(() => check_run("", show, 0, sheets))
}

test "a frequency exactly band_edge from an end is permitted" with scenarios {
  low = microphone("Low", range("499.9", "500.1"), 1)
  high = microphone("High", range("500.5", "500.7"), 1)
  show = derby([range("500", "500.6")], [low, high], band_edge: 100)
  sheets = """
    Derby
    2 of 2 devices placed. Frequencies are in MHz.

    == Booth ==
    Device  Kind        Tune to  Spares
    Low     microphone  500.100  none
    High    microphone  500.500  none
    """

  with_tool(() => check_run("", show, 0, sheets))
}

test "no spare is in a margin, or in a band that's too narrow for its margins" with scenarios {
  guest = microphone("Guest", range("500", "502"), 500)
  show = derby([range("500", "501"), range("501.95", "502.1")], [guest], band_edge: 100)
  sheets = """
    Derby
    1 of 1 device placed. Frequencies are in MHz.

    == Booth ==
    Device  Kind        Tune to  Spares
    Guest   microphone  500.500  none
    """

  with_tool(() => check_run("", show, 0, sheets))
}

test "bands that touch each keep their own margins" with scenarios {
  guest = microphone("Guest", range("505.925", "506.075"))
  show = derby([range("500", "506"), range("506", "512")], [guest], band_edge: 100)
  sheets = """
    Derby
    0 of 1 device placed. Frequencies are in MHz.

    == Booth ==
    Device  Kind         Tune to  Spares
    Guest   microphone  KEEP OFF

    == Left out ==
    Guest (Booth) tunes 505.925-506.075 in steps of 25 kHz.
    Every frequency is blocked: 7 out of band.
      505.925-506.075  outside or at the edge of the permitted bands
    """

  with_tool(() => check_run("", show, 1, sheets))
}

test "a lock in a margin is refused" with scenarios {
  lock = each("470.075", "607.925")
  referee = microphone("Referee", range("470", "608"), lock: lock)
  input = derby([range("470", "608")], [referee], band_edge: 100)
  stderr = "freqplan: no plan can keep these locks, so change or remove them:\n"
    + "  Referee, locked to {lock}: outside or at the edge of the permitted bands\n"

  with_tool(() => {
    expect run_command("-", input: input) == CommandResult { exit_code: 2, stderr }
  })
}

test "a band_edge below 0 is refused" with scenarios {
  show = derby([range("470", "608")], [microphone("Guest", range("470", "534"))], band_edge: -1)
  stderr = "freqplan: line 4: \"spacing_khz.band_edge\": must be 0 to 3000000000\n"

  with_tool(() => {
    expect run_command("-", input: show) == CommandResult { exit_code: 2, stderr }
  })
}
