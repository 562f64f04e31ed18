// Money, exact to the kobo.

pub type Naira = Decimal(2)

// A price, a ceiling or a sum of cash.
pub type Amount = Naira where it >= 0
