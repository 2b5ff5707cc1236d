fn keys(text: Str) -> Text { split(text).map(word => word.key).join(" ") }

fn gap(text: Str) -> Gap { split(text)[1].gap }

expect keys("") == "" and keys(" 12, - ") == ""
expect keys("statement_Okafor2.txt") == "statement okafor txt"
expect keys("MargaretOkafor OKAFORStatement") == "margaret okafor okafor statement"
expect keys("Đặng ZOË Zoe\u{308} Gri\u{fb03}n Ｌｅｅ Strauß") == "dang zoe zoe griffin lee strauss"
expect keys("我见到王芳") == "我 见 到 王 芳"
expect letters_of("OʼBrien") == "obrien" and letters_of("Oka\u{200b}for") == "okafor"

expect gap(each("a b", "a \t b", "a\u{a0}b", "a_b")) == :space
expect gap(each("McKay", "a\u{ad}b", "a\u{200b}b")) == :nothing
expect gap(each("a\nb", "a \r\n13  b", "a\n- 2 -\n\u{c}1. b", "a\n> b", "a\t9 \nb")) == :line_break
expect gap(each("a-b", "a- b", "a-\n14 b", "a\u{2011}b", "a\u{ad}\nb")) == :hyphen
expect gap(each("a -\nb", "a—\nb", "a=\r\nb")) == :dash
expect gap(each("a'b", "a’b", "a'\nb", "a'  9\nb")) == :apostrophe
expect gap(each("a.b", "a.-b")) == :link
expect gap(each("a. b", "a.\nb")) == :dot
expect gap(each("a, b", "a.,\nb")) == :comma
expect gap(each("a - b", "a (b", "a 2 b", "a' b", "a—b", "a9\nb", "a 8 9\nb", "a 9.\nb")) == :other

expect split("he said 'it's James' to me").map(word => word.is_quoted)
  == [false, false, true, true, true, false, false]

test "words are in order, and each is a part of the text" (text: Text) {
  var end = 0
  for word in split(text) {
    expect end <= word.start < word.end
    expect letters_of(text[word.start..word.end]) == word.key
    end = word.end
  }
}

test "a text's letters are those of its words" (text: Text) {
  expect letters_of(text) == split(text).map(word => word.key).join("")
}
