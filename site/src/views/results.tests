import test_tabs { css }
import ./helpers { open_sample }

with test_tabs

test "a changed definition brings up the untouched clauses that use it" {
  set_time_limit(120s)
  tab = open_sample()
  tab.click("Only what matters")
  tab.type(css("#clause"), "1.13 Spoilage Event (1)")
  expect tab.texts(css("h4")) == ["Where “Spoilage Event” is used"]
  expect tab.texts(css(".ripple summary"))
    == ["3 untouched sentences", "1 sentence with a change that matters"]
  expect tab.texts(css(".untouched .use")) == [
    "3.5 Spoilage: After a Spoilage Event, Supplier shall:",
    "3.6 Rejection: Customer may refuse any Goods that have been through a Spoilage Event.",
    "8.5 Repeated Spoilage: Customer may terminate at once after a third Spoilage Event in any year.",
  ]
  expect tab.is_visible("The filters hide 4 changes in this sentence.")

  tab.press_in(css(".touched summary"), "enter")
  expect tab.texts(css(".touched .use b")) == ["7.4 Cap:"]
}

test "an item in a list is read with the words that open the list" {
  set_time_limit(120s)
  tab = open_sample()
  tab.type("Words in the sentence", "wholesale")
  expect tab.texts(css(".spoken")) == [
    "Before: After a Spoilage Event, Supplier shall: (c) reimburse the retail value of those Goods.",
    "After: After a Spoilage Event, Supplier shall: (c) reimburse the wholesale value of those Goods.",
  ]
  expect tab.texts(css(".after .contract-text"))
    == ["After a Spoilage Event, Supplier shall: (c) reimburse the wholesale value of those Goods."]
  expect tab.texts(css(".changed")) == ["retail", "wholesale"]
}

test "the sample's two half-changed numbers are pointed out, and no others" {
  set_time_limit(120s)
  expect open_sample().texts(css(".result .alert")) == [
    "Check this: the words say 3, but the digits say 8.",
    "Check this: the words say 60, but the digits say 30.",
  ]
}
