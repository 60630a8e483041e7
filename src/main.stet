// ends [OPTIONS] EXPRESSION
//
// Exits with 0 if it gave what can be established, even for a tower that's too tall, and with 2 for
// a bad expression or option.
import cli
import io
import system
import ./answer
import ./digits { DigitCount }
import ./parser
import ./report
import ./settle { settle }

// Gives the length, first digits and last digits of a number that's too large to write out.
data Options {
  expression: Text,  // whole numbers with *, ^ and parentheses, as in '3 * 7^10^12'
  first: DigitCount = 20,  // how many first digits to give
  last: DigitCount = 20,  // how many last digits to give
  full_length: Bool,  // give every digit of a length that is itself very long
  max_exponent_digits: DigitCount = 1_000_000,  // a tower with a longer exponent is too tall
}

Options is cli.Cli {
  expression as "EXPRESSION",
  first as "-f --first N",
  last as "-l --last N",
  max_exponent_digits as "--max-exponent-digits N"
}

fn main() -> u8 {
  // All that's printed is the right answer for the expression and the options that were read.
  claim never uses Stdout except [Console.print, cli.read, cli.report]
  claim before Console.print(text) {
    any cli.read<Options>(_, _, _, _, _) returned options {
      any parser.parse(source) returned formula {
        source == options.expression and answer.is_right(text, settle(formula), report.Request {
          first: options.first,
          last: options.last,
          full_length: options.full_length,
          max_exponent_digits: options.max_exponent_digits,
        })
      }
    }
  }

  // It never exits without an answer to an expression that it could read, unless it crashes.
  claim after parser.parse(_) returned _ { Console.print called }

  options = cli.read<Options>("ends") catch e { return cli.report(e) }
  formula = parser.parse(options.expression) catch e {
    position = options.expression[..e.offset].char_count() + 1
    return io.report(2, "ends: character {position}: {system.unquoted_line(e.message)}")
  }

  request = report.Request {
    first: options.first,
    last: options.last,
    full_length: options.full_length,
    max_exponent_digits: options.max_exponent_digits,
  }

  Console.print(report.describe(settle(formula), request))
  0
}
