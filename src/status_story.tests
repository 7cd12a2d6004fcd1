// What `status` shows, and which problems are reported, through the real main.
import server/scenarios
import ./site { once, save, status, warnings, with_site, write_and_run }

test "a file's stray expiries are reported first, then its settings, and then its bookings"
    with scenarios {
  with_site(() => {
    write_and_run("temp = 21\n", "a.conf")
    saved = """
      zones = [
        "east",
        # book 18:00 to 22:00: temp = 25
      ]
      fan = 1
      fan = 2
      # expires 22:00
      temp = 24
      # book in 1h to in 2h: zones = []
      # book in 1h to in 2h: fan = 3
      """
    save("{saved}\n", "a.conf")
    expect once() == 1 and status() == 1
    expect warnings() == [
      "a.conf: this expiry does nothing, since it isn't on a name = value line: # expires 22:00",
      "a.conf: temp: the expiry is on the line above, so it won't be unwound. Move it onto this line, or delete it if the value is permanent",
      "a.conf: this booking can't be read. Write book START to END: name = value, with no expiry word, outside any value: # book 18:00 to 22:00: temp = 25",
      "a.conf: zones: the booking for in 1h to in 2h has to wait, since that value is on several lines",
      "a.conf: fan: the booking for in 1h to in 2h has to wait, since that name is on more than one line",
    ]
  })
}
