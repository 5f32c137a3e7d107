// How a case reads.
import test_tabs { css, wait }
import ./player { spread_three_traces, start_training, text_of }

with test_tabs

test "two tomatoes are told apart, and each keeps its name in every chain" {
  tab = start_training()
  spread_three_traces(tab)
  wait(63s)
  expect text_of(tab, ".chain.trace-fish figcaption")
    == "fish | oak board | first tomato | green board | second tomato | spoon"
  expect tab.texts(css(".chain.trace-fish p")) == [
    "fish It began here.",
    "0:00 The fish landed on the oak board.",
    "0:00 The first tomato landed on the oak board.",
    "0:00 The first tomato landed on the green board.",
    "0:00 The second tomato landed on the green board.",
    "0:00 The spoon dug into the second tomato.",
  ]
  expect text_of(tab, ".chain.trace-nuts figcaption")
    == "nuts | green board | second tomato | spoon"
  expect text_of(tab, ".chain.trace-egg figcaption") == "egg | iron pan | second tomato | spoon"
}
