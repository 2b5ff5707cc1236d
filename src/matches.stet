// Finds every run of words that spells a form of someone's name. The runs may overlap.
import ./english
import ./forms { Form, Index }
import ./register { PersonId }
import ./surnames
import ./words { Gap, Word }

// `first` and `last` are positions among the words. A match that isn't certain may be an ordinary
// word, or a part of the name of someone who isn't in the register. `lone_surname` is the first and
// last words of its surname, if its form shows that this may stand alone.
pub data Match {
  first: Size,
  last: Size,
  person: PersonId,
  is_protected: Bool = false,
  is_registered: Bool,
  is_certain: Bool,
  is_reversed: Bool,
  is_given_name: Bool = false,
  is_surname: Bool = false,
  is_plural: Bool = false,
  lone_surname: (Size, Size)? = none,
}

pub fn Match.is_exactly(self, first: Size, last: Size) -> Bool { @first == first and @last == last }

pub type Fit = no | doubtful | certain

// Whether `gap` may come after `previous` where the name has `expected` between two words.
fn may_separate(expected: Gap, gap: Gap, previous: Word) -> Bool {
  match gap {
    :nothing | :space | :line_break | :hyphen | :link => true
    :dot if previous.is_initial() or english.short_titles.has(previous.key) => true
    :dot if expected is :link => true
    :dot | :dash | :apostrophe | :comma | :other =>
      gap == expected or expected is :other | :apostrophe
  }
}

// Whether `word` may go on from the one before it, though the name has `expected` there.
fn may_continue(expected: Gap, word: Word) -> Bool {
  match word.gap {
    :line_break => true
    :dash => expected is :nothing | :hyphen
    :apostrophe => not english.endings.has(word.key)
    else => false
  }
}

// Compares the gaps of a run that has the form's letters, so that "Tom as" isn't Tomas.
fn fit_of_gaps(form: Form, run: [Word]) -> Fit {
  var offset = 0, is_doubtful = false
  var joints_left = form.joints.count(joint => joint.gap is :space | :dot | :link | :comma)
  for i in 1..run.size {
    offset += run[i - 1].key.size
    if form.joints.first_where(joint => joint.at == offset) is some(joint) {
      if not may_separate(joint.gap, run[i].gap, run[i - 1]) {
        if not may_continue(joint.gap, run[i]) { return :no }
        is_doubtful = true
      }

      if joint.gap is :comma and run[i].gap is not :comma {
        // "OKAFOR Margaret" may be one name, but hardly if the two are on different lines.
        if form.is_reversed() and run[i].gap is :line_break { return :no }
        is_doubtful = true
      }

      if joint.gap is :space | :dot | :link | :comma { joints_left -= 1 }
    } else if may_continue(:nothing, run[i]) {
      is_doubtful = true
    } else if run[i].gap is not :nothing | :hyphen {
      return :no
    }
  }

  // Words that are run together may be an address, or just "shall" for S. Hall.
  if is_doubtful or joints_left > 0 { :doubtful } else { :certain }
}

// Whether what would be initials are more likely to be words, as in "told Margaret I was".
fn has_false_initials(text: Str, form: Form, run: [Word]) -> Bool {
  if not form.has_initials { return false }
  if form.is_initials and not run.all(word => word.is_all_capitals) { return true }
  last = run[run.size - 1]
  if run.size > 1 and last.gap is :link { return false }
  if form.ends_in_initial and last.key is "a" | "i" and text.get(last.end) != '.' { return true }

  var offset: Size = 0
  for word in run {
    offset += word.key.size
    if word.is_initial() and not word.is_capitalised and form.has_initial_before(offset) {
      return true
    }
  }

  false
}

// Whether `neighbour` may be another part of the same name, as in "Peter Okafor" or "P. Okafor".
fn may_extend_name(neighbour: Word, left: Word, gap: Gap) -> Bool {
  if not neighbour.is_capitalised or english.is_title(neighbour.key) { return false }
  if gap is :dot and left.is_initial() and neighbour.is_initial() { return true }
  is_adjacent = gap is :space | :line_break | :link or (gap is :dot and left.is_initial())
  is_adjacent and not english.function_words.has(neighbour.key)
}

fn may_be_part_of_something(form: Form, all: [Word], first: Size, last: Size) -> Bool {
  if first > 0 {
    (neighbour, gap) = (all[first - 1], all[first].gap)
    if all[first].is_attached() { return true }
    if not form.is_full and may_extend_name(neighbour, neighbour, gap) { return true }
  }

  next = all.get(last + 1) else return false
  if next.gap is :apostrophe and form.ends_in_initial {
    return next.is_capitalised or not english.endings.has(next.key)
  }

  next.gap is :nothing | :hyphen
    or (not form.is_full and may_extend_name(next, all[last], next.gap))
}

// "Don't" isn't Don, and "Sean O'Neill" isn't Sean O, unless that's a registered variant.
fn starts_another_word(text: Str, form: Form, all: [Word], last: Size) -> Bool {
  next = all.get(last + 1) else return false
  if next.gap is not :apostrophe or words.starts_line(text, all, last + 1) { return false }
  if next.key == "t" and english.negations.has(all[last].key) { return true }
  form.ends_in_initial and form.origin is not :registered and not english.endings.has(next.key)
}

fn fit(text: Str, form: Form, all: [Word], first: Size, last: Size) -> Fit {
  run = all[first..=last]
  gaps = fit_of_gaps(form, run)
  if gaps is :no or starts_another_word(text, form, all, last) { return :no }

  // The surname An isn't in every "an", unless it was registered by itself.
  is_function_word = english.function_words.has(form.letters)
  if is_function_word and not run[0].is_capitalised and form.origin is not :registered {
    return :no
  }

  // "Mrs Okafor, Peter and I" is three people.
  if form.is_reversed() and first > 0 and english.is_title(all[first - 1].key) { return :no }

  if has_false_initials(text, form, run) {
    is_one_word = form.is_initials and run.size == 1
    return if form.origin is :registered and not is_one_word { :doubtful } else { :no }
  }

  may_be_a_word = not form.is_full
    and (not run[0].is_capitalised or english.lookalikes.has(form.letters) or is_function_word)

  if form.origin is :fragment or may_be_a_word or may_be_part_of_something(form, all, first, last) {
    return :doubtful
  }

  gaps
}

// The names that `letters` may be the plural of, or a possessive that has lost its apostrophe. A
// short word needs a capital, so that "does" and "times" aren't Doe and Tim.
pub fn singulars(letters: Str, run: [Word]) -> List<Str> {
  var found = List<Str>()
  stem = letters.strip_suffix("s") else return found
  if run[run.size - 1].is_initial() or (not run[0].is_capitalised and stem.size < 5) {
    return found
  }

  found.push(stem)
  if stem.strip_suffix("e") is some(shorter)
      and shorter.bytes.last() is some('s' | 'x' | 'z' | 'h') {
    found.push(shorter)
  }

  found
}

// The matches that start with the word `first`, shortest first.
pub fn starting_at(text: Str, all: [Word], index: Index, first: Size) -> List<Match> {
  claim every it in result { it.first == first and first <= it.last }
  claim every it in result { not (it.is_registered and it.is_reversed) }

  var found = List<Match>(), letters = ""
  for last in first..all.size {
    letters.add(all[last].key)
    for stem in singulars(letters, all[first..=last]) {
      for form in index.look_up(stem) else continue {
        if form.ends_in_initial or fit(text, form, all, first, last) is :no { continue }
        found.push(Match { ..match_of(form, first, last, :doubtful), is_plural: true })
      }
    }

    // "O'Briens" is a plural, though it also has the letters of "O'Brien, S."
    may_be_plural = found.last()?.last == last
    for form in index.look_up(letters) else break {
      how = fit(text, form, all, first, last)
      if how is :no { continue }
      found.push(Match {
        ..match_of(form, first, last, how),
        is_plural: may_be_plural and form.ends_in_initial and not form.is_initials,
        lone_surname: surnames.alone_by_form(text, form, all, first, last),
      })
    }
  }

  found
}

pub fn match_of(form: Form, first: Size, last: Size, how: Fit) -> Match {
  Match {
    first,
    last,
    person: form.person,
    is_protected: form.is_protected,
    is_registered: form.origin is :registered,
    is_certain: how is :certain,
    is_reversed: form.is_reversed(),
    is_given_name: form.is_given_name,
    is_surname: form.is_surname,
  }
}
