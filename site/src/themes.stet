import json { Json }

// A color of paper.
pub table Stock | face: Literal | back: Literal {
  white         | "#fffdf7"     | "#d8d2c6"
  canary        | "#ffeb99"     | "#dbc472"
  pink          | "#ffd6d9"     | "#dcabb1"
  mint          | "#d5f0dc"     | "#a8c8b2"
  sky           | "#d6e9fb"     | "#a9c0d8"
}

pub table Theme | label: Str | ground: Literal | ink: Literal | accent: Literal
    | stocks: [Stock; 3] {
  tomato   | "Tomato"   | "#d6402b" | "#241c1a" | "#c42b1c" | [:white, :canary, :sky]
  midnight | "Midnight" | "#1b2946" | "#1a1f33" | "#c62f3e" | [:white, :canary, :pink]
  mustard  | "Mustard"  | "#e8a914" | "#1f2a5c" | "#c2352a" | [:white, :sky, :pink]
  pickle   | "Pickle"   | "#1f6150" | "#17241f" | "#bd3326" | [:white, :mint, :canary]
  griddle  | "Griddle"  | "#2c2a29" | "#161413" | "#cc2a1e" | [:white, :white, :white]
}

pub Theme is Json

// Tickets are numbered from 1, and the paper before the first is of the same stock.
pub fn Theme.stock_of(self, ticket: Int) -> Stock { @stocks[max(ticket - 1, 0) % 3] }
