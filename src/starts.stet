// Turns the bookings that are due into overrides, and clears their lines away.
part of memory

spec fn Memory.accounts_for(self, key: Key, override: Override, now: Moment) -> Bool {
  overrides_in(@entries.get(key)).has(override) or any booking in @diary.bookings {
    booking.request.key == key
      and booking.override == override
      and booking.start <= now < override.until
      and booking.standing is :unedited | :edited(_)
  }
}

spec fn outlasts(stack: Stack, was: Stack) -> Bool {
  stack.base == was.base and every each in was.overrides {
    any kept in stack.overrides { kept.value == each.value and each.until <= kept.until }
  }
}

// Removes the lines of the bookings that are due, and puts each one that starts on its setting.
// What has expired is still there, so `contents` is only a step towards what's written.
fn Memory.settle_bookings(edit self, now: Moment) -> List<Notice> {
  // No setting gets an override but from a booking of its own whose time it is,
  claim every key, entry in @entries {
    every each in entry.stack.overrides { (old self).accounts_for(key, each, now) }
  }

  // and none loses its permanent value, or has an override end sooner.
  claim every key, was in old @entries {
    @entries.get(key) is some(entry) and outlasts(entry.stack, was.stack)
  }

  claim if lines.parse(old @contents else []) returns parsed
      and by_key(parsed.settings) returns save {
    every key, entry in @entries {
      (old @entries).has(key)
        or (save.get(key) is some(earlier) and follows(entry, none, earlier, none, now))
    }
  }

  // Each booking is either still remembered, or is reported.
  claim @diary.bookings == (old @diary).bookings.filter(booking => booking.fate(now) is none)
  claim result.size == (old @diary).bookings.count(booking => booking.fate(now) is not none)

  contents = @contents else panic("a file with bookings has been read")
  save = by_key(lines.parse(contents).settings)
  var notices = List<Notice>(), changes = List<Splice>(), started = Set<Key>()
  due = @diary.take_due(save, now).map(booking => {
    (booking, booking.count_later(@entries.get(booking.request.key)?.stack.overrides else []))
  })

  // The stack is built from the bottom, so that each one's later overrides are still the newest.
  for (booking, later) in due.sorted_by(((booking, later)) => (-later, booking.start)) {
    changes.push(Splice { span: booking.line_span, bytes: [] })
    key = booking.request.key
    kind: NoticeKind = match booking.fate(now) else panic("it's due") {
      :starts => {
        if not @entries.has(key) { @entries[key] = Entry { stack: @stack_of(key, save[key]) } }
        started.add(key)
        :started(@entries[key].stack.add_booked(booking.override, later, now))
      }
      :missed => :missed
      :ended => :ended
      :cleared => :cleared
    }

    notices.push(Notice { booking, kind })
  }

  for key in started {
    [setting] = save[key] else panic("a booking only starts on a single line")
    shown = @entries[key].stack.overrides.last() else panic("one has just been added")
    changes.push(Splice { span: setting.text_span, bytes: shown.text })
  }

  @contents = splices.apply(contents, changes.sorted_by(splice => splice.span.start))
  notices
}
