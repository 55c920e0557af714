// What the commands print.
import printf
import system

// Something about one file that a person has to look at.
pub data Problem { path: Text, reason: Text }

// A command that wasn't carried out, because of how it was asked for.
pub data Refusal { reason: Text }

// Names come from the tree, so they could hold a terminal's escapes.
pub fn say(line: Str) { Console.print(printf.replace_control_chars(line)) }

pub fn warn(line: Str) { Log.line("reshape: {system.unquoted_line(line)}") }

pub fn count(number: Int, noun: Str) -> Text {
  "{number.with_commas()} {noun}{if number == 1 { "" } else { "s" }}"
}
