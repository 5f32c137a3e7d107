// How the kitchen's things and events are put into words.
import ./rules/moves { Refusal, Spot }
import ./rules/service { Verdict }
import ./rules/traces { Trace }

pub fn capitalized(text: Str) -> Text {
  first = text.first_bytes(1)
  first.upper_ascii() + text[first.size..]
}

pub fn spot_name(spot: Spot) -> Text {
  match spot {
    :crate(ingredient) => ingredient.label
    :tool(tool) => tool.label
    :hands => "apprentice's hands"
    :plate(number) => "plate for order {number}"
    :sink => "sink"
    :bin => "bin"
  }
}

pub fn refusal_text(refusal: Refusal) -> Text {
  match refusal {
    :in_sink(tool) => "The {tool.label} is still in the sink."
    :occupied(tool) => "Clear the {tool.label} first."
    :nothing_on(tool) => "The {tool.label} is empty. Food goes there first."
    :still_cooking => "That's still cooking."
    :already_prepared => "That's been prepared already. Plate it, or bin it."
    :not_on_menu(ingredient, prep) => "We don't serve {prep.name} {ingredient.label}."
    :not_prepared => "That needs preparing first, on a board or in a pan."
    :not_ordered(part) => "That plate doesn't need {part.label}."
    :ticket_gone => "Too late. That guest has gone."
    :hands_in_sink => "The apprentice is still at the sink."
    :hands_clean => "“But my hands are clean!” says the apprentice."
    :hands_only_wash => "You can only send the apprentice to the sink."
    :does_not_fit => "That doesn't go there."
  }
}

pub fn verdict_text(number: Int, verdict: Verdict) -> Text {
  match verdict {
    :enjoyed => "Order {number} sends compliments to the chef."
    :returned => "Order {number} came back."
    :walked_out => "Order {number} got tired of waiting, and left."
  }
}

pub fn listed(take items: List<Text>) -> Text {
  final = items.pop() else return "nothing"
  if items.is_empty() { final } else { "{items.join(", ")} and {final}" }
}

pub fn traces_text(traces: [Trace]) -> Text { listed(traces.map(trace => "{trace.label}")) }

expect traces_text([:fish]) == "fish" and traces_text(Trace.all) == "nuts, fish and raw egg"

const ordinal_words: List<Text> = [
  "first", "second", "third", "fourth", "fifth", "sixth", "seventh", "eighth", "ninth", "tenth",
  "eleventh", "twelfth", "thirteenth", "fourteenth", "fifteenth", "sixteenth", "seventeenth",
  "eighteenth", "nineteenth", "twentieth",
]

pub fn ordinal(number: Int) -> Text {
  if 1 <= number <= ordinal_words.size { return ordinal_words[number - 1] }
  "{number}{ordinal_ending(number / 10 % 10, number % 10)}"
}

table ordinal_ending(tens: Int, units: Int) -> Str {
  1 | _ => "th"
  _ | 1 => "st"
  _ | 2 => "nd"
  _ | 3 => "rd"
  _ | _ => "th"
}

expect [1, 3, 12, 20, 21, 22, 23, 24, 111].map(ordinal).join(" ")
  == "first third twelfth twentieth 21st 22nd 23rd 24th 111th"
