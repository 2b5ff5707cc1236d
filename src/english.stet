// The few words that matter when reading names in English. Each is a `words.Word.key`.

fn set_of(list: Str) -> Set<Text> { Set.of(list.words().map(word => copy word)) }

// These may be followed by a full stop.
pub const short_titles: Set<Text> = set_of(
  "mr mrs ms mx dr fr br sr rev revd prof sgt snr det insp const supt capt lt col cpl pte hon"
)

const long_titles: Set<Text> = set_of("""
  miss mister master madam sir dame lady doctor professor father brother sister mother reverend
  pastor rabbi imam monsignor bishop archbishop cardinal aunt aunty auntie uncle nurse matron judge
  senator constable sergeant detective inspector superintendent captain lieutenant colonel corporal
  """)

pub fn is_title(key: Str) -> Bool { short_titles.has(key) or long_titles.has(key) }

pub const suffixes: Set<Text> = set_of("jr jnr sr snr ii iii iv")

// In the middle of a name, these belong to the surname.
pub const particles: Set<Text> =
  set_of("al bin binti da de del della den der di dos du el la le st van von")

// Capitalised, these start a sentence or sit in a heading, and aren't a part of someone's name.
pub const function_words: Set<Text> = set_of("""
  a about after also although an and as at because before both but by can could dear did does for from
  had has have her him his however i if in is it later my no not now of on once only or our re since
  that the their then there they this to until was we were what when where whether while who why
  with would yes yesterday you
  """)

// After an apostrophe, these make a possessive or a contraction.
pub const endings: Set<Text> = set_of("d ll m re s t ve")

// With "'t", these are verbs.
pub const negations: Set<Text> = set_of("ain aren can daren don haven shan won")

// Names and initials that are often something else, even with a capital.
pub const lookalikes: Set<Text> = set_of("""
  april may june august will mark bill grant chase hope sue pat rob page court street church
  victoria sydney adelaide darwin am pm ad bc po ps nb uk us usa qc kc sc nsw act nt sa wa
  """)
