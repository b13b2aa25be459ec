// Small generated methods, and a slow model of their prices that shares no code with prices.stet.
import ./money { Coin, Money, Percentage, Pesos, PesosPerUnit }
import ./prices { Band, Method, Promotion }

pub const coin: Coin = 0.25
pub const last_hour = 4

pub fn hour(n: Int) -> Moment { Moment.epoch() + 1h * n }

// The numbers are few, so that boundaries and times often coincide.
pub type Few = Int where 0 <= it <= 3
pub data BandSketch { width: Few, fee: Few, percent: Few, rate: Few }

pub data PromotionSketch {
  from: Few,
  width: Few?,
  starts: Few?,
  ends: Few?,
  fee_off: Few,
  rate: Few,
  bonus: Few,
}

pub data Sketch {
  first: BandSketch,
  more: List<BandSketch>,
  promotions: List<PromotionSketch>,
  is_cash: Bool,
} where more.size <= 3 and promotions.size <= 3

pub fn Sketch.method(self) -> Method {
  var bands = List<Band>(), coins = 8, sketches: List<BandSketch> = [@first]
  sketches.extend(@more)
  for band in sketches {
    bands.push(Band {
      from: coin * coins,
      fee: coin * band.fee,
      fee_percent: Percentage.units(7_500 * band.percent),
      rate: PesosPerUnit.units(15_123_456 + 700_001 * band.rate),
    })

    coins += 1 + 2 * band.width
  }

  promotions = @promotions.map(it => Promotion {
    name: "Promotion",
    from: coin * (5 * it.from),
    up_to: it.width.map(width => coin * (5 * it.from + 4 * width)),
    starts: it.starts.map(n => hour(n)),
    ends: it.ends.map(n => hour(max(n, it.starts else 0) + 1)),
    fee_off: coin * it.fee_off,
    extra_rate: PesosPerUnit.units(333_333 * it.rate),
    bonus: Pesos.units(175 * it.bonus),
  })

  payout_step: Pesos = if @is_cash { 5 } else { 0.01 }
  Method { name: "Sketch", payout_step, max_payment: coin * (coins - 1), bands, promotions }
}

// Lists every payment that the method takes, smallest first, with what it delivers.
pub fn every_payment(method: Method, at: Moment) -> List<(Money, Pesos)> {
  var found = List<(Money, Pesos)>()
  for units in method.bands[0].from.units..=method.max_payment.units by 250 {
    payment = Money.units(units)
    var band = method.bands[0]
    for later in method.bands {
      if later.from <= payment { band = later }
    }

    var best = delivered(method, band, payment, Promotion { name: "None" })
    for promotion in method.promotions {
      is_in_range = promotion.from <= payment <= (promotion.up_to else payment)
      is_in_time = (promotion.starts else at) <= at < (promotion.ends else (at + 1h))
      if is_in_range and is_in_time {
        best = max(best, delivered(method, band, payment, promotion))
      }
    }

    found.push((payment, best))
  }

  found
}

fn delivered(method: Method, band: Band, payment: Money, promotion: Promotion) -> Pesos {
  share = payment.units * band.fee_percent.units / 1_000 / 100
  fee = max(band.fee.units + share - share % coin.units - promotion.fee_off.units, 0)
  billionths = (payment.units - fee) * (band.rate.units + promotion.extra_rate.units)
  centavos = billionths * 100 / 1_000_000_000 + promotion.bonus.units
  Pesos.units(centavos - centavos % method.payout_step.units)
}
