// What engineers tell the page about their building, apart from readings and changes.
import ./costs { Prices, kwh_per_pascal_day }
import ./plan { Limits }
import ./readings { CommonFlow, Correction, Exponent, Hundredths }

pub type Name = Text where not it.is_blank(), "Enter a name."
pub type Money = Hundredths where 0 <= it <= 10_000_000, "Enter an amount from 0 to 10000000."

// Only types of the same grade do the same job, so only those are compared.
pub table Grade | label: Str | usual_exponent: Exponent {
  coarse        | "Coarse"   | 1.7
  epm10         | "ePM10"    | 1.5
  epm2_5        | "ePM2.5"   | 1.4
  epm1          | "ePM1"     | 1.3
  hepa          | "HEPA"     | 1.05
  carbon        | "Carbon"   | 1.6
}

pub data FilterType {
  name: Name,
  grade: Grade,
  cell_price: Money,
  limits: Limits,
  exponent: Exponent,
}

pub type Cells = Int where 1 <= it <= 1000, "Enter from 1 to 1000 cells."
pub type WeeklyHours = Int where 1 <= it <= 168, "Enter from 1 to 168 hours."
pub type Percent = Int where 1 <= it <= 100, "Enter from 1 to 100%."

// An air handler, which has to be shut down to change a filter in any of its banks.
pub data Handler { name: Name, shutdown_cost: Money }

// The frame that holds a bank's cells, with its fan. `labor` is the cost of a change, less the
// cells.
pub data Housing {
  name: Name,
  serves: Text = "",
  cells: Cells,
  common_flow: CommonFlow,
  weekly_hours: WeeklyHours = 168,
  fan_efficiency: Percent = 60,
  labor: Money = 0,
  handler_id: Int? = none,
}

pub table Currency | code: Str {
  eur              | "EUR"
  gbp              | "GBP"
  usd              | "USD"
  chf              | "CHF"
  sek              | "SEK"
  cad              | "CAD"
  aud              | "AUD"
}

pub type TenThousandths = Decimal(4)
pub type KwhPrice = TenThousandths where 0 <= it <= 100, "Enter a price from 0 to 100."
pub data Tariff { kwh_price: KwhPrice = 0.22, currency: Currency = :eur }

pub fn Housing.correction(self, filter_type: FilterType) -> Correction {
  Correction { common_flow: @common_flow, exponent: filter_type.exponent }
}

pub fn Housing.cells_and_labor(self, filter_type: FilterType) -> F64 {
  F64(filter_type.cell_price) * F64(@cells) + F64(@labor)
}

// Each change bears a whole shutdown of the bank's handler, as if it were always made alone.
pub fn Housing.prices(self, filter_type: FilterType, tariff: Tariff, handler: Handler?) -> Prices {
  kwh = kwh_per_pascal_day(@common_flow, @weekly_hours, @fan_efficiency)
  Prices {
    change: @cells_and_labor(filter_type) + F64(handler?.shutdown_cost else 0),
    pascal_day: kwh * F64(tariff.kwh_price),
  }
}
