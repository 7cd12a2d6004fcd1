// The shift log, through the real main.
import io
import server/scenarios { main_host }
import ./site { log, once, remove, save, status, status_text, text, with_site, write_and_run }

test "status lists the entries that can't be logged yet, and they're then logged once"
    with scenarios {
  with_site(() => {
    write_and_run("temp = 21\n", "a.conf")
    main_host().run_function(() => io.make_folders("site/shift.log"))
    save("temp = 24 # expires 22:00\n", "a.conf")
    expect once() == 2 and status() == 0
    waiting = status_text().cut_text("\nNot in the shift log yet:\n").1?.cut('\n').0 else ""

    remove("shift.log")
    expect once() == 0 and "{waiting}\n" == "  {text("shift.log")}"
    expect log()
      == ["a.conf: temp: overridden: 24 until 2027-01-08 22:00, over 21  # expires 22:00"]
    expect not status_text().contains("shift log") and not status_text().contains("overridden")
  })
}
