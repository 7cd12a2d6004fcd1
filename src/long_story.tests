// Values on several lines, through the real main.
import server/scenarios { start_command, wait }
import ./site { at, log, logged, once, save, status, text, with_site, with_watcher, write_and_run }

const zones = "zones = [ # served\n  \"east\",\n  \"west ]\", # annex\n]\n"
const rest = "temp = 21\n"

test "a list comes back whole, through two overrides and a restart" with scenarios {
  with_watcher(watcher => {
    ending = each("\n", "\r\n")
    usual = (zones + rest).replace("\n", ending)
    save(usual, "z.toml")
    save("zones = [\"east\"] # expires 22:00\n{rest}".replace("\n", ending), "z.toml")
    expect status() == 0
    at("10:00")
    save("zones = [] # expires 12:00\n{rest}".replace("\n", ending), "z.toml")
    at("11:00")
    watcher.signal(:term)
    wait(1s)
    _restarted = start_command("watch site")
    expect status() == 0
    at("12:00")
    expect text("z.toml").starts_with("zones = [\"east\"] # expires 2027-01-08 22:00{ending}temp")
    expect status() == 0
    at("22:00")
    expect text("z.toml") == usual and status() == 0
    expect logged("expired") == 2 and logged("\n") == 4
    expect logged("; back to [ # served \"east\", \"west ]\", # annex ]\n") == 1
  })
}

test "a value with backslashes or three quote marks comes back whole" with scenarios {
  with_watcher(_ => {
    (usual, override) = each(
      ("zones = east, \\\n  west\n", "zones = east"),
      ("help = \"\"\"\n[Alarms] go to security\n\"\"\"\n", `help = "Call Ann"`),
    )
    save(usual + rest, "z.toml")
    save("{override} # expires 22:00\n{rest}", "z.toml")
    expect status() == 0
    at("22:00")
    expect text("z.toml") == usual + rest and status() == 0 and logged("expired") == 1
  })
}

test "a booking waits while its value is on several lines, and is then missed" with scenarios {
  with_watcher(_ => {
    saved = "{zones}{rest}# book 18:00 to 22:00: zones = [\"east\"]\n"
    save(saved, "z.toml")
    expect status() == 1
    at("18:00")
    expect text("z.toml") == saved
    at("22:00")
    expect text("z.toml") == zones + rest and logged("booking missed") == 1 and status() == 0
  })
}

test "an expiry on any line of a list is reported, and the list under it is kept" with scenarios {
  with_watcher(_ => {
    save(zones + rest, "z.toml")
    longer = zones.replace("\n]", "\n  \"north\",\n]")
    (line, expiring) = each(
      ("[ # served", "[ # expires 22:00"),
      ("\n]", "\n] # expires 22:00"),
      ("north\",", "north\", # expires 22:00"),
    )
    saved = longer.replace(line, expiring) + rest
    save(saved, "z.toml")
    expect status() == 1
    at("22:00")
    expect text("z.toml") == saved
    at("22:30")
    save("zones = [\"north\"] # expires 23:00\n{rest}", "z.toml")
    expect status() == 0
    at("23:00")
    expect text("z.toml") == zones + rest
  })
}

test "a backslash or a bracket that nothing continues is a value on one line" with scenarios {
  with_watcher(_ => {
    save("dir = C:\\logs\\\nprompt = [\n[floor3] # east [old]\ntemp = 21\n", "a.conf")
    save(
      "dir = D:\\ # expires 22:00\nprompt = [\n[floor3] # west\ntemp = 24 # expires 22:00\n",
      "a.conf",
    )
    expect status() == 0
    at("22:00")
    expect text("a.conf") == "dir = C:\\logs\\\nprompt = [\n[floor3] # west\ntemp = 21\n"
    expect logged("ATTENTION") == 0
  })
}

fn floors(first_row: Str, second_row: Str, second_temp: Str) -> Text {
  "[floor3]\nhours = [\n  {first_row},\n]\ntemp = 21\n"
    + "[floor4]\nhours = [\n  {second_row},\n]\ntemp = {second_temp}\n"
}

test "a floor goes back to its own value, whatever the rows of a list above it" with scenarios {
  with_watcher(_ => {
    (second, first_later) = each(("[7, 19]", "[5, 17]"), ("[6, 18]", "[6, 18]"))
    save(floors("[6, 18]", second, "19"), "z.toml")
    save(floors("[6, 18]", second, "24 # expires 22:00"), "z.toml")
    at("10:00")
    save(floors(first_later, "[6, 18]", "24 # expires 22:00"), "z.toml")
    at("22:00")
    expect text("z.toml") == floors(first_later, "[6, 18]", "19") and status() == 0
    expect logged("z.toml: [floor4] temp: expired: 24 until 2027-01-08 22:00; back to 19") == 1
  })
}

test "a booking finds its setting below a list of rows" with scenarios {
  with_watcher(_ => {
    usual = floors("[6, 18]", "[7, 19]", "19")
    save(usual.replace("[floor3]\n", "[floor3]\n# book 18:00 to 22:00: temp = 24\n"), "z.toml")
    expect status() == 0
    at("18:00")
    expect text("z.toml") == usual.replace("21", "24 # expires 2027-01-08 22:00")
  })
}

test "an empty value comes back with its blank, and a list with no last line ending"
    with scenarios {
  with_site(() => {
    usual = "mode = \nzones = [\n  \"east\",\n]"
    write_and_run(usual, "a.conf")
    write_and_run("mode = boost # expires 22:00\nzones = [] # expires 22:00", "a.conf")
    at("22:00")
    expect once() == 0 and text("a.conf") == usual
    expect log().last_items(2) == [
      "a.conf: mode: expired: boost until 2027-01-08 22:00; back to (empty)",
      "a.conf: zones: expired: [] until 2027-01-08 22:00; back to [ \"east\", ]",
    ]
  })
}
