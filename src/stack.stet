// What's known of one setting: its permanent value, and the overrides that are stacked on it. The
// rules about which value applies are all here, and know nothing of files or clocks.
//
// A `text` is all that follows the `=` on the line, so that a value comes back with its comment.
// Texts are bytes, because a settings file needn't be UTF-8.
import bytes { Bytes }

pub data Permanent { value: List<u8>, text: List<u8> }

// Returns the line with another value, and the same comment.
fn Permanent.with_value(self, value: [u8]) -> Permanent {
  comment = @text.trim_start()[@value.size..]
  gap = if @value.is_empty() and not comment.is_empty() { " " } else { "" }
  Permanent { value, text: concat([value, gap, comment]) }
}

pub data Override {
  value: List<u8>,
  text: List<u8>,
  expiry: List<u8>,  // as the engineer wrote it, such as "in 2h"
  until: Moment,
  // The text to restore it with. Its expiry has a date, since "in 2h" would mislead by then.
  dated_text: List<u8>,
  then: Then? = none,
}

// The VALUE of an override's `then VALUE`, and its dated text without those words.
pub data Then { value: List<u8>, bare_text: List<u8> }

pub fn Override.is_in_force(self, now: Moment) -> Bool { now < @until }

// Returns the text that the override comes back with. A `then` that has been overtaken is left out,
// since it would be read as a new edit, and undo the later one.
pub fn Override.text_over(self, base: Base) -> [u8] {
  claim if @then is some(then)
      and not (base is :line(permanent) and permanent.value == then.value) {
    result == then.bare_text
  } else {
    result == @dated_text
  }

  then = @then else return @dated_text
  if base.value() == then.value { @dated_text } else { then.bare_text }
}

// Whether two overrides are the same, apart from any `then`.
pub fn Override.is_like(self, other: Override) -> Bool {
  if @then is none and other.then is none { return self == other }
  @until == other.until
    and @expiry == other.expiry
    and (@then?.bare_text else @dated_text) == (other.then?.bare_text else other.dated_text)
}

// What's under all the overrides.
pub type Base =
  | line(Permanent)
  | absent   // The first override added the line.
  | unknown  // The line was already overridden when it was first seen.

pub fn Base.value(self) -> [u8]? {
  if self is :line(permanent) { permanent.value } else { none }
}

// The overrides are oldest first, and the last is the one that the file shows. That one stays even
// after it has expired, until the file is seen to have changed.
pub type Stack {
  pub readonly base: Base,
  pub readonly overrides: List<Override> = [],
  pub readonly before_then: Base? = none,  // what `base` was, if a `then` has changed it
}

pub Stack is Bytes

pub fn Stack.new(take base: Base) -> Stack { Stack { base } }

// What would be under the overrides, had none of them had a `then`.
pub fn Stack.first_base(self) -> read Base { @before_then else @base }

// Whether the permanent value came from a `then` that's no longer on the line, and isn't that of
// `other` too.
pub fn Stack.has_own_then(self, other: Stack) -> Bool {
  @before_then is not none
    and @overrides.last()?.then is none
    and @base.value() != other.base.value()
}

// Whether this stack has everything that's under the top override of `other`, apart from what a
// `then` has changed.
pub fn Stack.has_all_under(self, other: Stack) -> Bool {
  hidden = other.overrides[..max(other.overrides.size - 1, 0)]
  (@base == other.base or @first_base() == other.first_base())
    and hidden.all(each => @overrides.has(each))
}

// Forgets the permanent value and the overrides whose texts can't be trusted.
pub fn Stack.forget_where(edit self, is_doubtful: fn([u8]) -> Bool) {
  if @base is :line(permanent) and is_doubtful(permanent.text) { @base = :unknown }
  @overrides.retain(each => not is_doubtful(each.text))
}

// What has to be done to the setting's line.
pub type Due =
  | nothing
  | write(List<u8>)
  | remove
  | stuck  // The override has expired, and nobody knows what was under it.

spec fn is_newest_in_force(overrides: [Override], index: Int, now: Moment) -> Bool {
  0 <= index < overrides.size
    and now < overrides[index].until
    and every later in index + 1..overrides.size { overrides[later].until <= now }
}

pub fn Stack.due(self, now: Moment) -> Due {
  // A line is left alone just when it's permanent, or its override is still in force.
  claim (result is :nothing)
    == (@overrides.is_empty() or now < @overrides[@overrides.size - 1].until)

  // An expiry restores the newest override still in force,
  claim every index in 0..@overrides.size - 1 {
    if is_newest_in_force(@overrides, index, now) {
      result is :write(text) and text == @overrides[index].text_over(@base)
    }
  }

  // or else the permanent value.
  claim if not @overrides.is_empty() and @overrides.all(each => each.until <= now) {
    match @base {
      :line(permanent) => result is :write(text) and text == permanent.text
      :absent => result is :remove
      :unknown => result is :stuck
    }
  }

  // However late it's asked, it never writes an expired value or a made-up one.
  claim if result is :write(text) {
    (@base is :line(permanent) and text == permanent.text)
      or @overrides.any(each => each.text_over(@base) == text and now < each.until)
  }

  // It never removes a line that has a permanent value.
  claim if result is :remove { @base is :absent }

  shown = @overrides.last() else return :nothing
  if shown.is_in_force(now) { return :nothing }
  if @overrides.find_last_where(each => each.is_in_force(now)) is some(index) {
    return :write(@overrides[index].text_over(@base))
  }

  match @base {
    :line(permanent) => :write(permanent.text)
    :absent => :remove
    :unknown => :stuck
  }
}

// What a line that was seen in the file turned out to mean.
//
// That goes for the watcher's own expiries too. In a file with no bookings, seeing the line is all
// that it takes, even after a crash. In one with bookings, the write could pass for a cancellation
// or a later edit, so the watcher keeps a receipt, and `Memory.see_write` reads the line from that.
pub type Outcome =
  | unchanged
  | started
  | rescheduled(was: Moment)
  | expired(ended: List<Override>)
  | made_permanent(ended: List<Override>)

// Whether that's the permanent value, and no override is still in force over it.
pub fn Stack.has_expired_to(self, permanent: Permanent, now: Moment) -> Bool {
  @base == :line(permanent) and @have_expired_from(0, now)
}

// Records a line that has no expiry comment.
pub fn Stack.see_permanent(edit self, permanent: Permanent, now: Moment) -> Outcome {
  // No earlier value is left that an expiry could bring back.
  claim @base == :line(permanent) and @overrides.is_empty()

  // Each override that this ends is reported, and as expired just when that's all that happened.
  claim match result {
    :unchanged => (old @overrides).is_empty()
    :expired(ended) | :made_permanent(ended) => ended == old @overrides and not ended.is_empty()
    :started | :rescheduled(_) => false
  }

  claim if result is not :unchanged {
    (result is :expired(_))
      == (old @base == :line(permanent) and (old @overrides).all(each => each.until <= now))
  }

  is_expiry = @has_expired_to(permanent, now)
  ended = replace(edit @overrides, [])
  @base = :line(permanent)
  @before_then = none
  if ended.is_empty() {
    :unchanged
  } else if is_expiry {
    :expired(ended)
  } else {
    :made_permanent(ended)
  }
}

// Records a `then VALUE`. Returns what was under the overrides, if that was anything else.
pub fn Stack.see_then(edit self, value: [u8]) -> Base? {
  // VALUE is the permanent value, and no override is ended or moved.
  claim @base is :line(permanent) and permanent.value == value
  claim @overrides == old @overrides

  // The change is reported just when there is one.
  claim if old @base is :line(permanent) and permanent.value == value {
    result is none and @base == old @base
  } else {
    result == old @base
  }

  if @base.value() == value { return none }
  was = copy @base
  if @before_then is none { @before_then = was }
  @base = match was {
    :line(permanent) => :line(permanent.with_value(value))
    :absent | :unknown => :line(Permanent { value, text: value })
  }

  was
}

// Records a line that has an expiry comment.
pub fn Stack.see_override(edit self, seen: Override, now: Moment) -> Outcome {
  // No override changes the permanent value.
  claim @base == old @base

  // The line's override is on top, and those under it are the earlier ones, in their order.
  claim @overrides.last() is some(top)
    and top.value == seen.value
    and top.text == seen.text
    and top.dated_text == seen.dated_text
  claim @overrides.size - 1 <= (old @overrides).size
  claim every index in 0..@overrides.size - 1 { @overrides[index] == (old @overrides)[index] }

  // A hidden override that's in force keeps its place and its time, even if the top one has
  // expired.
  claim every index in 0..(old @overrides).size - 1 {
    if now < (old @overrides)[index].until {
      index < @overrides.size and @overrides[index].until == (old @overrides)[index].until
    }
  }

  // The first override is recorded just as it was seen.
  claim if (old @overrides).is_empty() { @overrides == [seen] }

  // Another value doesn't cost an override that's in force its place, and gets its own time.
  claim if (old @overrides).last() is some(shown)
      and now < shown.until
      and shown.value != seen.value {
    @overrides == old @overrides + [seen]
  }

  // The same value with another expiry moves the end, and saving the same expiry again doesn't.
  claim if (old @overrides).last() is some(shown)
      and now < shown.until
      and shown.value == seen.value {
    @overrides.size == (old @overrides).size
      and @overrides[@overrides.size - 1].until
        == if shown.expiry == seen.expiry { shown.until } else { seen.until }
  }

  // No override leaves the stack before its time, or without being reported.
  claim if result is :expired(ended) {
    @overrides.size < (old @overrides).size
      and ended == (old @overrides)[@overrides.size..]
      and ended.all(each => each.until <= now)
  } else {
    @overrides.size == (old @overrides).size + if result is :started { 1 } else { 0 }
  }

  if @find_restored(seen, now) is some(index) {
    ended = @overrides.split_off(index + 1)
    @overrides[index] = Override { ..seen, until: @overrides[index].until }
    return :expired(ended)
  }

  if @overrides.last() is some(shown) and shown.value == seen.value {
    was = shown.until
    until = @end_if_shown(seen.value, seen.expiry) else seen.until
    @overrides[@overrides.size - 1] = Override { ..seen, until }
    return if until == was { :unchanged } else { :rescheduled(was) }
  }

  @overrides.push(seen)
  :started
}

// Where a booking's override went.
pub type Placing = on_top | joined | under_later_edit

// Adds the override of a booking that starts. The newest `later` overrides stay on top of it.
pub fn Stack.add_booked(edit self, booked: Override, later: Size, now: Moment) -> Placing {
  require later <= @overrides.size

  // The permanent value is kept, and the later overrides are still on top, just as they were.
  claim @base == old @base
  claim later < @overrides.size
    and @overrides[@overrides.size - later..] == (old @overrides)[(old @overrides).size - later..]

  // The booked value is just under those, until its END or beyond.
  claim @overrides[@overrides.size - later - 1].value == booked.value
    and booked.until <= @overrides[@overrides.size - later - 1].until

  // Each earlier override keeps its place and its value, and doesn't end any sooner.
  claim every index in 0..(old @overrides).size - later {
    index < @overrides.size - later
      and @overrides[index].value == (old @overrides)[index].value
      and (old @overrides)[index].until <= @overrides[index].until
  }

  // Nothing else is added.
  claim every each in @overrides { each == booked or (old @overrides).has(each) }

  place = @overrides.size - later
  if place > 0
      and @overrides[place - 1].value == booked.value
      and @overrides[place - 1].is_in_force(now) {
    if @overrides[place - 1].until <= booked.until { @overrides[place - 1] = booked }
    return if later == 0 { :joined } else { :under_later_edit }
  }

  @overrides.insert(place, booked)
  if later == 0 { :on_top } else { :under_later_edit }
}

// Returns when the line's override ends, if it has this value and its expiry was written this way.
pub fn Stack.end_if_shown(self, value: [u8], expiry: [u8]) -> Moment? {
  shown = try @overrides.last()
  if shown.value == value and shown.expiry == expiry { shown.until } else { none }
}

// Finds the hidden override that an expiry has put back on the line, if that's what `seen` is. It
// may have expired too by now.
fn Stack.find_restored(self, seen: Override, now: Moment) -> Size? {
  index = try @overrides.find_last_where(each => each.text_over(@base) == seen.text)
  if index + 1 < @overrides.size and @have_expired_from(index + 1, now) { index } else { none }
}

fn Stack.have_expired_from(self, first: Size, now: Moment) -> Bool {
  @overrides[first..].all(each => not each.is_in_force(now))
}

// Removes and returns the overrides that have expired under a newer one.
pub fn Stack.drop_hidden(edit self, now: Moment) -> List<Override> {
  claim @base == old @base
  claim result
    == (old @overrides)[..max((old @overrides).size - 1, 0)].filter(each => each.until <= now)
  claim if (old @overrides).last() is some(shown) {
    @overrides
      == (old @overrides)[..(old @overrides).size - 1].filter(each => now < each.until) + [shown]
  } else {
    @overrides.is_empty()
  }

  shown = @overrides.pop() else return []
  dropped = @overrides.filter(each => not each.is_in_force(now))
  @overrides.retain(each => each.is_in_force(now))
  @overrides.push(shown)
  dropped
}
