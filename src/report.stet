// What the commands print.
import io
import printf
import system

// Something about one file that a person has to look at.
pub data Problem { path: Text, reason: Text }

// A command that wasn't carried out, because of how it was asked for.
pub data Refusal { reason: Text }

pub type Outcome<T> = done(T) | failed(Text)

// Does the work for one file. If that fails because of the file, the other files can still be done,
// so this returns the reason. A disk that's full or failing ends the command.
pub fn attempt<T: Owned, E: Shown>(work: fn() -> T fails E | io.Error) -> Outcome<T> {
  :done(work() catch e {
    match e {
      io.Error(error) => {
        if error.reason is :full | :read_only | :too_many | :other { fail error }
        return :failed(error.unquoted())
      }
      else => return :failed("{e}")
    }
  })
}

// Names come from the tree, so they could hold a terminal's escapes.
pub fn say(line: Str) { Console.print(printf.replace_control_chars(line)) }

pub fn warn(line: Str) { Log.line("reshape: {system.unquoted_line(line)}") }

pub fn count(number: Int, noun: Str) -> Text {
  "{number.with_commas()} {noun}{if number == 1 { "" } else { "s" }}"
}
