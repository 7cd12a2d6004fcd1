// Drawn saves of one file, some of them as UTF-16, through the real main. A second folder gets the
// same saves, but lapse isn't run there while the file is UTF-16. The two have to agree.
import io
import server/scenarios {
  main_host, move_clock, read_file, read_file_bytes, run_command, write_file,
}
import ./encodings { utf16 }
import ./main

table Version | text: Str                                 | has_expiry_word: Bool {
  empty       | ""                                        | false
  usual       | "t = 21\n"                                | false
  changed     | "t = 22 ; unexpired\n"                    | false
  denied      | "t = 23 ; no expiry\n"                    | true
  long        | "t = 24 ; expires 2027-03-01 13:00\n"     | true
  short       | "t = 26 ; 会议EXPIRES 2027-03-01 11:00\n" | true
  miswritten  | "t = 25 // expires 22:00\n"               | true
  stray       | "; expires 22:00\nt = 21\n"               | true
}

type Step = save(Version) | save_as_utf16(Version, is_big_endian: Bool) | pass_an_hour | rename
type Steps = List<Step> where it.size <= 12

// What the log says of the setting, without times or the file's name.
fn history(folder: Str) -> List<Text> {
  log = read_file("{folder}/shift.log") else ""
  log.lines().filter_map(line => {
    if line.contains("ATTENTION") {
      none
    } else {
      line.cut_text(".conf: t: ").1.map(rest => copy rest)
    }
  })
}

fn check_story(steps: [Step]) {
  var name = "a.conf", unread: (Version, List<u8>)? = none
  for number, step in [Step.save(:usual)] + steps {
    match step {
      :save(version) => {
        unread = none
        write_file("site/{name}", version.text)
        write_file("plain/a.conf", version.text)
      }
      :save_as_utf16(version, is_big_endian) => {
        unread = (version, utf16(version.text, is_big_endian))
        write_file("site/{name}", utf16(version.text, is_big_endian))
      }
      :pass_an_hour => move_clock(1h)
      :rename => {
        main_host().run_function(() => io.rename("site/{name}", "site/{number}.conf"))
        name = "{number}.conf"
      }
    }

    exit_code = run_command("once site").exit_code
    if unread is some((version, encoded)) {
      has_overrides = not run_command("status plain").stdout.starts_with("No overrides.")
      is_reported = version.has_expiry_word or has_overrides
      expect exit_code == if is_reported { 1 } else { 0 }
      expect run_command("status site").stdout.contains("ATTENTION {name}: is UTF-16")
        == is_reported
      expect read_file_bytes("site/{name}") == encoded
    } else {
      expect run_command("once plain").exit_code == exit_code
      expect read_file("site/{name}") == read_file("plain/a.conf")
    }

    expect history("site") == history("plain")
  }
}

test "a spell as UTF-16 is the same as downtime, and is reported if it matters" (steps: Steps)
    with scenarios {
  set_time_limit(120s)
  scenarios.run(main.main, autostart: false, () => check_story(steps))
}
