// A set of keys, which is searched by how they end. Each has a position in it.

// Each key's bytes are reversed, and the keys are in that order.
pub type Lexicon { reversed: List<List<u8>> }

// The last `size` bytes of the keys at the positions `start..end`, and of no others.
pub data Tail { start: Size, end: Size, size: Size }

pub fn Lexicon.new(keys: [Str]) -> Lexicon {
  var reversed = keys.map(key => key.bytes.reversed())
  reversed.sort()
  reversed.dedup()
  Lexicon { reversed }
}

// The positions have to be in order.
pub fn Lexicon.only(self, positions: [Size]) -> Lexicon {
  Lexicon { reversed: positions.map(at => @reversed[at]) }
}

pub fn Lexicon.size(self) -> Size { @reversed.size }

pub fn Lexicon.empty_tail(self) -> Tail { Tail { start: 0, end: @reversed.size, size: 0 } }

// The position of the key that `tail` is the whole of.
pub fn Lexicon.whole(self, tail: Tail) -> Size? {
  if @reversed.get(tail.start)?.size == tail.size { tail.start } else { none }
}

// Where the keys start that have something before `tail`.
fn Lexicon.first_longer(self, tail: Tail) -> Size {
  if @whole(tail) is none { tail.start } else { tail.start + 1 }
}

fn Lexicon.prepend_byte(self, byte: u8, tail: Tail) -> Tail? {
  start = @first_longer(tail)
  (keys, at) = (@reversed[start..tail.end], tail.size)
  (lowest, highest) = ((try keys.first())[at], (try keys.last())[at])
  if byte < lowest or highest < byte { return none }
  if lowest == highest { return Tail { start, end: tail.end, size: at + 1 } }

  from = keys.partition_point(key => key[at] < byte)
  if keys[from][at] != byte { return none }
  to = keys.partition_point(key => key[at] <= byte)
  Tail { start: start + from, end: start + to, size: at + 1 }
}

// Returns none if no key ends with `text` and then `tail`.
pub fn Lexicon.prepend(self, text: Str, tail: Tail) -> Tail? {
  var longer = tail
  for byte in reverse text.bytes { longer = try @prepend_byte(byte, longer) }
  longer
}

pub fn Lexicon.position(self, key: Str) -> Size {
  tail = @prepend(key, @empty_tail()) else panic("it's one of the keys")
  @whole(tail) else panic("it's one of the keys")
}

// Adds the position of each key of `others` that may come before `tail`, with the tail that it
// makes. `seen` is the end of those keys that `tail` has already taken in.
pub fn Lexicon.add_extensions(
  self,
  edit found: List<(Size, Tail)>,
  tail: Tail,
  others: Lexicon,
  seen: Tail,
) {
  var next = @first_longer(tail)
  while next < tail.end {
    byte = @reversed[next][tail.size]
    longer = @prepend_byte(byte, tail) else panic("a key has that byte")
    next = longer.end
    other = others.prepend_byte(byte, seen) else continue
    if others.whole(other) is some(position) { found.push((position, longer)) }

    // allow(may-not-terminate): each call is a byte further into a key.
    if others.first_longer(other) < other.end { @add_extensions(edit found, longer, others, other) }
  }
}
