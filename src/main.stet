// ends [OPTIONS] EXPRESSION
//
// Exits with 0 if it gave what can be established, even for a tower that's too tall, and with 2 for
// a bad expression or option, or a subtraction that may go below zero.
import cli
import io
import system
import ./answer
import ./digits { DigitCount }
import ./parser
import ./report

const negative = "the result is negative"
const unclear = "can't tell which side is larger, or by how much"

// Gives the length, first digits and last digits of a number that's too large to write out.
// Commas may group digits, × means * and − means -, as in '28,433 × 2^7,830,457 + 1'.
data Options {
  expression: Text,  // whole numbers with +, -, *, ^ and parentheses, as in '3 * 7^10^12 - 1'
  first: DigitCount = 20,  // how many first digits to give
  last: DigitCount = 20,  // how many last digits to give
  full_length: Bool,  // give every digit of a length that is itself very long
  max_exponent_digits: DigitCount = 1_000_000,  // a tower with a longer exponent is too tall
}

Options is cli.Cli {
  expression as "EXPRESSION",
  first as "-f --first N",
  last as "-l --last N",
  max_exponent_digits as "--max-exponent-digits N"
}

fn main() -> u8 {
  // All that's printed is the right answer for the expression and the options that were read.
  claim never uses Stdout except [Console.print, cli.read, cli.report]
  claim before Console.print(text) {
    any cli.read<Options>(_, _, _, _, _) returned options {
      any parser.parse(source) returned formula {
        source == options.expression and answer.is_right(text, formula, report.Request {
          first: options.first,
          last: options.last,
          full_length: options.full_length,
          max_exponent_digits: options.max_exponent_digits,
        })
      }
    }
  }

  // It only calls a result negative at the first subtraction that goes below zero.
  claim before refuse(_, offset, reason) {
    every parser.parse(_) returned formula {
      reason == unclear or (reason == negative and formula.first_negative() == offset)
    }
  }

  // Only a `-` can leave an expression that it could read without an answer, unless it crashes.
  claim after parser.parse(_) returned formula { formula.has_minus() or Console.print called }

  options = cli.read<Options>("ends") catch e { return cli.report(e) }
  formula = parser.parse(options.expression) catch e {
    return refuse(options.expression, e.offset, e.message)
  }

  request = report.Request {
    first: options.first,
    last: options.last,
    full_length: options.full_length,
    max_exponent_digits: options.max_exponent_digits,
  }

  text = report.describe(formula, request) catch e {
    return match e {
      :negative(offset) => refuse(options.expression, offset, negative)
      :unclear(offset) => refuse(options.expression, offset, unclear)
    }
  }

  Console.print(text)
  0
}

fn refuse(source: Str, offset: Size, reason: Str) -> u8 {
  position = source[..offset].char_count() + 1
  io.report(2, "ends: character {position}: {system.unquoted_line(reason)}")
}
