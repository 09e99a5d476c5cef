// The other tests choose operands that have an answer. These try any, and a panic fails them.
import magnitude { Magnitude, Series }
import ./samples { edges, for_edge_pairs, for_pairs }

fn expect_readable(value: Magnitude) {
  expect Magnitude.parse(value.exact_text()) == value
  expect Magnitude.parse("{value}").sign == value.sign
}

fn try_everything(a: Magnitude, b: Magnitude) {
  for value in [
    a.pow(b).value catch _ { a },
    a.log(b).value catch _ { a },
    a.exp().value catch _ { a },
    a.ln() catch _ { a },
    a.factorial().value catch _ { a },
    Series { first: b, ratio: a }.sum(b.abs()).value catch _ { a },
  ] {
    expect_readable(value)
  }
}

test "every operation on edge cases gives a value or fails" { for_edge_pairs(try_everything) }

test "every operation on random values gives a value or fails" (seed: Int) {
  for_pairs(seed, try_everything)
}

test "every series of edge cases has a sum or fails" {
  counts = edges().filter(count => count.sign >= 0 and count.is_whole())
  for_edge_pairs((first, ratio) => {
    for count in counts {
      _ = Series { first, ratio }.sum(count) catch problem {
        expect problem is :sign_unknown | :too_many_layers
        continue
      }
    }
  })
}
