// ends EXPRESSION
import cli
import io
import system
import ./parser

// Checks an expression of products and powers.
data Options {
  expression: Text,  // whole numbers with *, ^ and parentheses, as in '3 * 7^10^12'
}

Options is cli.Cli { expression as "EXPRESSION" }

fn main() -> u8 {
  options = cli.read<Options>("ends") catch e { return cli.report(e) }
  _ = parser.parse(options.expression) catch e {
    position = options.expression[..e.offset].char_count() + 1
    return io.report(2, "ends: character {position}: {system.unquoted_line(e.message)}")
  }

  0
}
