// The tax that's added to the catalog's prices, at a hall's own rate.
import ./units { Money }

pub type TaxPercent = Decimal(2) where 0 <= it <= 100

// 100%, in the smallest units of a TaxPercent.
const whole = 10_000

// Amounts here are in the smallest units of Money, as a design may cost more than a Money holds.
// `cost` includes the tax, and `net` is the cost before it.
pub data Bill { tax: i128?, cost: i128 }

// There's a tax just when there's a rate. It's that share of `net` to the nearest unit, and a half
// goes up.
pub spec fn is_tax_on(tax: i128?, net: Int, rate: TaxPercent?) -> Bool {
  percent = rate else return tax is none
  tax is some(units) and -5000 < units * 10_000 - net * percent.units <= 5000
}

pub spec fn Bill.is_for(self, net: Int, rate: TaxPercent?) -> Bool {
  is_tax_on(@tax, net, rate) and @cost == net + (@tax else 0)
}

pub fn bill_for(net: i128, rate: TaxPercent?) -> Bill {
  require net >= 0
  claim result.is_for(net, rate)

  percent = rate else return Bill { tax: none, cost: net }
  tax = (net * percent.units + whole / 2) / whole
  Bill { tax, cost: net + tax }
}

// Returns the most that can be spent before tax, if the budget has to cover the tax too.
pub fn net_within(budget: Money, rate: TaxPercent?) -> Money {
  require budget >= 0
  claim every net: Int {
    every bill: Bill {
      if bill.is_for(net, rate) { (bill.cost <= budget.units) == (net <= result.units) }
    }
  }

  percent = rate else return budget

  // A cost that's less than half a unit over the budget is rounded down to it.
  Money.units((budget.units * whole + whole / 2 - 1) / (whole + percent.units))
}
