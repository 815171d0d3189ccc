// The times and the terms that the tests build their sales from.
import ./sale { Extension, Increment, Listing, Rules, Sale }

// Every test's sale begins at 09:00 on 2027-03-01, as a simulated machine's clock does.
pub fn at(seconds: Int) -> Moment { Moment.from_seconds(1_803_891_600 + seconds) }

// A sale whose increment is always 5.
pub fn sale_of(extension: Extension, lots: [Listing]) -> Sale {
  Sale { rules: Rules { increments: [Increment { from: 0, step: 5 }], extension }, lots: copy lots }
}
