// The export that the command reads. README.md describes it for those who write one.

import json { Json }
import ./geometry { Point, Rotation }
import ./names { Name }

pub data Drawing { top: Name, symbols: Map<Name, Symbol> = Map(), sheets: Map<Name, Sheet> }
pub Drawing is Json

// Where the tip of each pin is, by its number, measured from the symbol's origin.
pub data Symbol { pins: Map<Name, Point> }

pub data Sheet {
  parts: Map<Name, Part> = Map(),  // by reference, such as R1
  wires: List<Line> = [],
  buses: List<Line> = [],  // lines that carry a bundle
  junctions: List<Point> = [],
  labels: List<Label> = [],
  subsheets: Map<SubsheetName, Subsheet> = Map(),
}

pub type Line = (Point, Point)

pub data Part {
  symbol: Name,
  at: Point,
  rotation: Rotation = 0,
  mirror: Bool = false,
  value: Text? = none,
  footprint: Text? = none,
}

pub data Label { text: Name, at: Point, scope: Scope = :local }

pub type Scope =
  | local   // connects within one copy of the sheet
  | port    // the same, and also to the subsheet's pin on the sheet above
  | global  // connects everywhere

// One use of another sheet. Its name becomes a step of the copy's path, such as /left/filter.
// Each pin connects to the port of that name inside.
pub data Subsheet { sheet: Name, pins: Map<Name, Point> = Map() }
pub type SubsheetName = Name where not it.has('/'), "can't have a slash"

// Reading is strict, since a misspelled field or a repeated name would silently lose connections.
pub fn parse(source: [u8]) -> Drawing { json.decode_strict<Drawing>(source) }
