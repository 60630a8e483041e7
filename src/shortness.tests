import ./estimate
import ./naturals { nat }
import ./sparse { Sparse }

fn least_bits(n: Sparse) -> Size { estimate.exactly(n).least_bits() else panic("it's positive") }

test "a term that isn't exact is past the other marks, though thousands of digits cancel" (
  asked_digits: u32,
) {
  line = usual_line.covering(Int(asked_digits) + 1)
  left_over = Sparse(nat(1), nat(line.most_exact_digits() - 10_000))
  expect line.is_never_written_out(least_bits(left_over))
}

test "a factor that's too long to stay exact would never be written out" {
  expect usual_line.is_never_written_out(least_bits(Sparse(nat(1).shl(most_exact_bits))))
}
