// How the bills and the books write a sum of money.

pub fn dollars(amount: Int) -> Text { "${amount.with_commas()}" }

expect dollars(12_345_678) == "$12,345,678" and dollars(0) == "$0"
