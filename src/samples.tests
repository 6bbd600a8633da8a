// Inputs that several modules' tests share.
import ./grid { Grid }

// Reads rows such as "##. .##", where # is a marked cell and a space ends a row.
pub fn grid_of(picture: Str) -> Grid {
  rows = picture.words().map(row => row.bytes.map(cell => cell == '#'))
  Grid { columns: rows.first()?.size else 0, rows }
}
