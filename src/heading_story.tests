// Headings with comment marks, through the real main.
import server/scenarios { run_command }
import ./site { at, save, status, text, with_watcher }

// Returns the first heading, and a file with two sections that only differ after a mark.
fn two_units() -> (Text, Text) {
  (first, second) = each(
    ("[AHU #1]", "[AHU #2]"),
    (`[zones."Room #1"]`, `[zones."Room #2"]`),
    ("[east ;1]", "[east ;2]"),
  )
  (first, "{first}\ntemp = 21\nboost = off\n{second}\ntemp = 19\n")
}

test "an override is unwound in a section whose name has a mark" with scenarios {
  with_watcher(_ => {
    (heading, usual) = two_units()
    save(usual, "a.conf")
    save(usual.replace("21", "24 # expires 22:00"), "a.conf")
    expect status() == 0
    expect run_command("status site").stdout.contains("a.conf: {heading} temp = 24")
    at("22:00")
    expect text("a.conf") == usual
  })
}

test "a booking doesn't start in another section whose name only differs after a mark"
    with scenarios {
  with_watcher(_ => {
    saved = "{two_units().1}# book now to in 1h: boost = on\n"
    save(saved, "a.conf")
    expect status() == 1 and text("a.conf") == saved
  })
}
