fn keys(text: Str) -> Text {
  tokens_of(text.char_list()).map(token => copy token.key).join(" ")
}

test "case, punctuation and typography don't count" {
  expect keys("“We’re ﬁshing,” he said -- TROMSØ [sic]!") == "we're fishing he said tromsø"
  expect keys("[t]he by-catch") == keys("The bycatch")
  expect keys("cafe\u{301}") == keys("CAFÉ")
}

test "numbers keep what gives them their value" {
  expect keys("1.5, 1,500 at 10:30; 12–14 or -2 (.5) 3/4.")
    == "1.5 1,500 at 10:30 12-14 or -2 .5 3/4"
  expect keys("$5 or 5% of 1½") == "$ 5 or 5 % of 1½"
}

test "a number's sign counts" {
  expect keys("–2 degrees") != keys("2 degrees")
  expect keys("<5 knots") != keys(">5 knots")
  expect keys("about\n> 5 knots") == keys("about 5 knots")
}

test "an ellipsis is noticed, however it's typed" {
  tokens = tokens_of("we {each("…", "...", ". . .", "[...]", "* * *")} left".char_list())
  expect tokens.map(token => token.follows_ellipsis) == [false, true]
  expect tokens_of("we -- left. *So* **we** did.".char_list())
    .all(token => not token.follows_ellipsis)
}

const signs: List<Str> = ["", "-", "+", "±", "<", ">", "≤", "≥", "~", "≈", "$"]

test "numbers are the same only if their signs are, however the minus is typed" {
  (a, b, minus) = (each(signs), each(signs), each("-", "–", "−"))
  around = each("at # degrees", "at (#) degrees", "at “#” degrees", "at\n# degrees")
  (first, second) = ("{a.replace("-", minus)}5", "{b}5")
  expect (keys(around.replace("#", first)) == keys("at {second} degrees")) == (a == b)
}
