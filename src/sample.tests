// Small drawings for tests.

import ./drawing { Drawing }

// Reads a drawing whose top sheet is "main". Its one symbol, R, has pin 1 to the left of its origin
// and pin 2 to the right.
pub fn with_sheets(sheets: Str) -> Drawing {
  symbols = `"symbols": {"R": {"pins": {"1": [-1, 0], "2": [1, 0]}}}`
  drawing.parse(`{"top": "main", ` + symbols + `, "sheets": {` + sheets + "}}")
}
