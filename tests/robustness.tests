// The other tests choose operands that have an answer. These try any, and a panic fails them.
import magnitude { Magnitude, Series, zero }
import ./samples { amounts, for_edge_pairs, for_pairs }

fn expect_readable(value: Magnitude) {
  expect Magnitude.parse(value.exact_text()) == value
  expect Magnitude.parse("{value}").sign == value.sign
}

fn try_everything(a: Magnitude, b: Magnitude) {
  for value in [
    a.pow(b).value catch _ { a },
    a.log(b).value catch _ { a },
    a.exp().value catch _ { a },
    a.ln() catch _ { a },
    a.factorial().value catch _ { a },
    Series { first: b, ratio: a }.sum(b.abs()).value catch _ { a },
  ] {
    expect_readable(value)
  }
}

test "every operation on edge cases gives a value or fails" { for_edge_pairs(try_everything) }

test "every operation on random values gives a value or fails" (seed: Int) {
  for_pairs(seed, try_everything)
}

test "every series of edge cases has a sum or fails" {
  counts = amounts()
  for_edge_pairs((first, ratio) => {
    for count in counts {
      _ = Series { first, ratio }.sum(count) catch problem {
        expect problem is :sign_unknown | :too_many_layers
        continue
      }
    }
  })
}

// For 0 < k < n, there are at least n ways to choose, and putting them in order can't give fewer.
fn check_counts(n: Magnitude, k: Magnitude) {
  if not (zero < k < n and n.is_whole() and k.is_whole()) { return }

  if k.parts().layers == Int.max_value() {
    expect n.choose(k) fails :too_many_layers
    expect n.arrange(k) fails :too_many_layers
    expect Magnitude.split([n, k, k]) fails :too_many_layers
    return
  }

  (selections, groupings) = (n.choose(k).value, Magnitude.split([n, k, k]).value)
  expect n <= selections <= n.arrange(k).value
  expect n <= groupings
  expect_readable(selections)
  expect_readable(groupings)
}

test "counts of edge cases are in order, and only fail if k has all the layers there can be" {
  for n in amounts() {
    for k in amounts() { check_counts(n, k) }
  }
}

test "random counts are in order, and only fail if k has all the layers there can be" (seed: Int) {
  for_pairs(seed, (a, b) => check_counts(max(a.abs(), b.abs()), min(a.abs(), b.abs())))
}
