// ends [OPTIONS] EXPRESSION
import cli
import io
import system
import ./digits { DigitCount }
import ./ending
import ./parser

// Gives the last digits of a number that is too large to write out.
data Options {
  expression: Text,       // whole numbers with *, ^ and parentheses, as in '3 * 7^10^12'
  last: DigitCount = 20,  // how many last digits to give
}

Options is cli.Cli { expression as "EXPRESSION", last as "-l --last N" }

fn main() -> u8 {
  options = cli.read<Options>("ends") catch e { return cli.report(e) }
  expression = parser.parse(options.expression) catch e {
    position = options.expression[..e.offset].char_count() + 1
    return io.report(2, "ends: character {position}: {system.unquoted_line(e.message)}")
  }

  Console.print(ending.last_digits(expression, options.last))
  0
}
