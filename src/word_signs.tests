import ./helpers { messages_of }

fn order_of(texts: [Str]) -> Text? {
  order = try find_order(messages_of(texts))
  order.map(word => letters.to_text(word)).join(" ")
}

test "a word waits for those that any message puts before it" {
  expect order_of(["pool", "t.v. - pool", "hot tv", "cheap hot"]) == "CHEAP HOT TV POOL"
}

test "there's no order if the messages disagree, even through a third, or one repeats a word" {
  expect order_of(["hot tub", "tub hot"]) is none
  expect order_of(["free hot tub", "tub tv", "tv hot"]) is none
  expect order_of(["tv T.V.", "tv"]) is none
}
