// Which of the numbers in a text's margins are a detail's own, and so are hidden with it, and which
// are printed line or page numbers that it passed over. `tokens.Margin` says what a margin is.
import server/store
import ./tokens { Token }

// Both lists have offsets, in order. A number on the left was passed over unless it's listed, and
// one on the right is a detail's own unless its margin's start is.
//
// The sides differ because decisions and releases save this. Those from before right margins were
// recognised have no second list, and they hid every number that ends a line. So that's what an
// empty one has to mean.
pub data Numbers { own_on_left: List<Size> = [], passed_on_right: List<Size> = [] }

pub Numbers is store.Row {
  own_on_left as "own"
  passed_on_right as "right_margins"
  version = 2
  fn upgrade(take own: List<Size>) -> Numbers { Numbers { own_on_left: own } }
}

// Records a text's next token, if it's in a margin.
pub fn Numbers.add(edit self, text: Str, token: Token, is_own: Bool) {
  match token.margin else return {
    :left => if is_own { @own_on_left.push(token.start) }
    :right => if not is_own {
      @passed_on_right.push(tokens.start_of_right_margin(text, token.start))
    }
  }
}

// The numbers of a text in which no detail matches.
pub fn Numbers.all_passed_over(text: Str) -> Numbers {
  Numbers { passed_on_right: tokens.right_margins(text) }
}

fn between(sorted: [Size], start: Size, end: Size) -> [Size] {
  rest = sorted[sorted.partition_point(at => at < start)..]
  rest[..rest.partition_point(at => at < end)]
}

pub fn Numbers.within(self, start: Size, end: Size) -> Numbers {
  Numbers {
    own_on_left: between(@own_on_left, start, end),
    passed_on_right: between(@passed_on_right, start, end),
  }
}

// Takes in other readings of parts of the text, each with its start and end. A number is then only
// passed over if no reading has it as its own.
pub fn Numbers.merge(edit self, parts: [(Size, Size, Numbers)]) {
  var now_own = Set<Size>()
  for (start, end, numbers) in parts {
    @own_on_left.extend(numbers.own_on_left)
    passed = Set.of(numbers.passed_on_right)
    now_own.extend(between(@passed_on_right, start, end).filter(at => not passed.has(at)))
  }

  @own_on_left.sort()
  @own_on_left.dedup()
  @passed_on_right.retain(at => not now_own.has(at))
}
