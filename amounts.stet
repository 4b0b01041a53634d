// The kinds of number in this package.

// An amount of whatever is being divided, such as cores, bytes or requests.
pub type Units = Int where 0 <= it

// The units of many rounds added up, which can outgrow an Int.
pub type TotalUnits = i128 where 0 <= it

// Credit piles up from round to round, so a pool that's measured in bytes could outgrow an Int
// within months. This limit is low enough that the credit of 2^32 users adds up in an i128.
pub const max_credit: i128 = 10_000_000_000_000_000_000_000_000_000

// One credit pays for one borrowed unit in one round.
pub type Credit = i128 where 0 <= it <= max_credit

// A gain of credit, or a loss if it's negative.
pub type CreditChange = i128 where -max_credit <= it <= max_credit

// A number of rounds. The longer it is, the more slowly credit fades.
pub type Memory = Int where 1 <= it
