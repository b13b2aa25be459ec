// Exact amounts. The ranges are far beyond any remittance, and keep the arithmetic from
// overflowing.

// In the sender's currency. It has three places for the dinars and the Omani rial.
pub type Money = Decimal(3)
pub type Amount = Money where 0 <= it <= 1_000_000_000
pub type Cash = Money where 0.001 <= it <= 1_000_000_000
pub type Coin = Money where 0.001 <= it <= 1_000_000

pub type Pesos = Decimal(2)
pub type Bonus = Pesos where 0 <= it <= 1_000_000_000
pub type PesoAmount = Pesos where 0.01 <= it <= 1_000_000_000

// Pesos for one unit of the sender's currency.
pub type PesosPerUnit = Decimal(6)
pub type Rate = PesosPerUnit where 0 <= it <= 10_000

pub type Percentage = Decimal(3)
pub type Percent = Percentage where 0 <= it <= 100

pub fn is_whole(amount: Money, coin: Coin) -> Bool { amount.units % coin.units == 0 }

// Takes a percentage of an amount, rounded down to a whole coin.
pub fn percent_of(amount: Amount, percent: Percent, coin: Coin) -> Amount {
  claim result.units * 100_000 <= amount.units * percent.units

  coins = amount.units / coin.units
  coin * (coins * percent.units / 100_000)
}

// Converts to pesos, rounded down to the centavo.
pub fn exchange(amount: Amount, rate: PesosPerUnit) -> Pesos {
  require 0 <= rate <= 20_000  // A band's rate and a promotion's together.

  Pesos.units(Int(i128(amount.units) * i128(rate.units) / 10_000_000))
}

pub fn round_down(pesos: Pesos, step: PesoAmount) -> Pesos {
  require pesos >= 0

  step * (pesos.units / step.units)
}

expect percent_of(199.75, 1, 0.25) == 1.75
expect percent_of(200, 1, 0.25) == 2
expect exchange(100.25, 15.1234) == 1516.12
expect exchange(1_000_000_000, 20_000) == 20_000_000_000_000
expect round_down(1516.99, 1) == 1516
