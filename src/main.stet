// Plays the fable on standard input and output, a whole line at a time.
import cli
import io
import unicode/wrapping
import ./game { Game }

const line_width = 78.0

// What Elephant Thinks Hippo Thinks: a trickster tale that you play. Type "help" once it starts.
data Options {}

Options is cli.Cli

fn print_paragraphs(paragraphs: [Text]) {
  for paragraph in paragraphs {
    for line in paragraph.lines() { print_wrapped(line) }
    Console.print("")
  }
}

// An indented line is part of a list, and keeps its own spacing if it fits.
fn print_wrapped(line: Str) {
  if F64(line.size) <= line_width { return Console.print(line) }
  indent = line.size - line.trim_start().size
  hanging = if indent == 0 { 0 } else { indent + 4 }
  rows = wrapping.at_spaces(line, line_width - F64(hanging), word => F64(word.size))
  for index, row in rows {
    Console.print(" ".repeat(if index == 0 { indent } else { hanging }) + row)
  }
}

fn main() -> u8 {
  _ = cli.read<Options>("fable") catch e { return cli.report(e) }
  var game = Game.new(:tug_of_war), input = io.stdin()
  print_paragraphs(game.opening())
  while not game.has_quit {
    line = input.read_line() catch e { return io.report(2, "fable: {e}") }
    typed = line else break
    print_paragraphs(game.respond(typed.utf8_lossy()))
  }

  0
}
