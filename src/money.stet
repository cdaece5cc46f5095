pub type Usd = Decimal(2)

// Writes an amount as in "$1,250.50" or "-$3.00".
pub fn dollars(amount: Usd) -> Text {
  sign = if amount < 0 { "-" } else { "" }
  "{sign}${amount.abs().text().with_commas()}"
}

expect dollars(1250.5) == "$1,250.50"
expect dollars(-0.25) == "-$0.25"
