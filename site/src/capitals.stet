// Gives a name a capital letter, for the start of a label or a sentence.
pub fn capitalized(text: Str) -> Text { text[..1].upper_ascii() + text[1..] }

expect capitalized("a red reply") == "A red reply"
