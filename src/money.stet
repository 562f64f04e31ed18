// Money, exact to the kobo.

pub type Naira = Decimal(2)

// A price, a ceiling or a sum of cash.
pub type Amount = Naira where it >= 0

pub fn show(amount: Naira) -> Text { "₦{amount.text().with_commas()}" }

expect show(1_234_500.5) == "₦1,234,500.50"
