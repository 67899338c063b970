// What each kind of cell may hold, and what's said of one that doesn't.
import decimal
import ./csv_rows { padding }
import ./spelling { is_printable }
import ./survey { Height, Kilometers, Length, Meters }

pub type Name = Text
  where not it.is_empty(), "can't be blank", is_printable(it), "can't have a control character"

pub type Names = Text where names_in(it).all(is_printable), "can't have a control character"

// Drops the padding around each name, as it's dropped around a cell.
pub fn names_in(cell: Str) -> List<Str> {
  cell.split(';').map(name => name.trim_chars(padding)).filter(name => not name.is_empty())
}

pub data EpochCell { value: decimal.Unbounded }

pub EpochCell is Shown, FromText {
  misfit = "must be a number, such as 2019.5"
  fn text(self) -> Text { @value.text() }
  fn read(cell: Str) -> EpochCell? { EpochCell { value: try decimal.Unbounded.read(cell) } }
}

// A number is decoded from text, since csv refuses a Decimal whose exponent isn't negative. It goes
// through three types, each of which has a message: for an empty cell, for one that isn't such a
// number, and for a number that's out of range.
type MetersText = Text
  where not it.is_empty(), "is empty, but must be a number with at most 4 decimal places"

pub data MetersCell { value: Meters }

pub MetersCell is StandIn {
  rejection = "must be a number with at most 4 decimal places"
  fn stand_in(self) -> MetersText { @value.text() }
  fn from_stand_in(take cell: MetersText) -> MetersCell? {
    MetersCell { value: try number_in<Meters>(cell) }
  }
}

pub type HeightCell = MetersCell where Height.of(it.value) is not none, "must be -100000 to 100000"

type KilometersText = Text
  where not it.is_empty(), "is empty, but must be a number with at most 6 decimal places"

pub data KilometersCell { value: Kilometers }

pub KilometersCell is StandIn {
  rejection = "must be a number with at most 6 decimal places"
  fn stand_in(self) -> KilometersText { @value.text() }

  fn from_stand_in(take cell: KilometersText) -> KilometersCell? {
    KilometersCell { value: try number_in<Kilometers>(cell) }
  }
}

pub type LengthCell = KilometersCell
  where Length.of(it.value) is not none, "must be more than 0 and at most 100000"

// Never rounds. `D.read` is the quicker way, but only takes three digits of exponent.
fn number_in<D: Decimal>(cell: Str) -> D? {
  D.read(cell) else (try decimal.Unbounded.read(cell)).to<D>()
}
