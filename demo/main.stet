// A program that uses the package. It counts some large things, and then plays a game of runaway
// growth.
import magnitude { Magnitude, Series }

fn count_things() {
  Console.print("Orders of a deck of cards: {Magnitude(52).factorial().value}")

  books = Magnitude(25).pow(Magnitude(1_312_000)).value
  shelvings = books.factorial().value
  Console.print("Books in the Library of Babel: {books}")
  Console.print("Ways to shelve them: {shelvings}")
  Console.print("Chance that a shuffle sorts them: {shelvings.reciprocal()}")

  var threes = Magnitude(3)
  for height in 2..=9 {
    threes = Magnitude(3).pow(threes).value
    Console.print("A tower of {height} threes: {threes}")
  }
}

// Each mine costs 15% more than the one before, and doubles what the others dig.
fn play() {
  var gold = Magnitude(100), mines = magnitude.zero
  var prices = Series { first: Magnitude(10), ratio: Magnitude(1.15) }
  for day in 1..=6 {
    :terms(bought) = prices.terms_within(gold) else panic("rising prices pass any limit")
    gold = gold.sub(prices.sum(bought).value).value
    mines = mines.add(bought).value
    prices.first = prices.first.mul(prices.ratio.pow(bought).value).value

    earnings = gold.add(Magnitude(100).mul(Magnitude(2).pow(mines).value).value)
    gold = earnings.value
    remark = if earnings.negligible == :left { " (the savings no longer count)" } else { "" }
    Console.print("Day {day}: {mines} mines, {gold} gold{remark}")
  }
}

fn main() {
  count_things()
  play()
}
