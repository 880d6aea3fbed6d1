// The tax that's added to the catalog's prices, at a hall's own rate.

pub type TaxPercent = Decimal(2) where 0 <= it <= 100
