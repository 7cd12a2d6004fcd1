// An expiry on the line above its setting, through the real main.
import server/scenarios
import ./site {
  at, expect_values, logged, save, save_temp, status, text, usual, value, with_watcher,
}

fn save_under_comment(line: Str) { save("[floor3]\n# expires 22:00\ntemp = {line}\n") }

test "moving the comment onto the line finds the values underneath" with scenarios {
  with_watcher(_ => {
    is_stacked = each(false, true)
    if is_stacked { save_temp("23 # expires 23:00") }
    save_under_comment("24")
    expect status() == 1
    at("10:00")
    save_temp("24 # expires 22:00")
    expect status() == 0 and value() == "24"
    expect_values([(22, if is_stacked { 23 } else { 21 }), (23, 21)])
    expect text() == usual
  })
}

test "deleting the comment makes the value permanent" with scenarios {
  with_watcher(_ => {
    if each(false, true) { save_temp("23 # expires 23:00") }
    save_under_comment("24")
    at("10:00")
    save_temp("24")
    expect status() == 0
    expect_values([(22, 24), (23, 24)])
    save_temp("26 # expires now")
    expect status() == 0 and value() == "24"
  })
}

test "a setting with an expiry of its own is unwound under the comment, and logged once"
    with scenarios {
  with_watcher(_ => {
    save_under_comment("24 # expires 22:00")
    expect status() == 1 and logged("ATTENTION") == 1 and logged("this expiry does nothing") == 1
    at("22:00")
    expect text() == "[floor3]\n# expires 22:00\ntemp = 21\n"
    expect logged("expired: 24 until 2027-01-08 22:00; back to 21") == 1
    at("23:00")
    save(usual)
    expect status() == 0 and logged("expired") == 1 and logged("set permanently") == 0
  })
}

test "a booking waits for the comment to go, and ends if that makes an edit permanent"
    with scenarios {
  with_watcher(_ => {
    booking = "# book 18:00 to 22:00: temp = 26"
    (line, first, last) = each(("21", "26", 21), ("24", "24", 24))
    save_under_comment("{line}\n{booking}")
    at("19:00")
    expect value() == line
    save_temp("{line}\n{booking}")
    expect status() == 0 and value() == first
    expect_values([(22, last)])
  })
}
