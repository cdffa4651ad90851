// Splits pasted text into rows and cells. Each line is read by itself, so a stray quote spoils only
// its own line.
import csv

// A line that can't be split has no cells.
pub data Row { line: Int, cells: List<Text> }

pub fn Row.cell(self, column: Int) -> Str { @cells.get(column) else "" }

// The number of cells, without any empty ones at the end.
pub fn Row.width(self) -> Int { (@cells.find_last_where(cell => cell != "") else -1) + 1 }

pub fn split_rows(text: Str) -> List<Row> {
  unmarked = text.strip_prefix("\u{feff}") else text
  body = unmarked.replace("\r\n", "\n").replace("\r", "\n")
  separator = csv.guess_separator(body)
  var rows = List<Row>()
  for index, line in body.lines() {
    cells = split_cells(line, separator)
    is_blank = cells.size > 0 and cells.all(cell => cell.is_empty())
    if not is_blank { rows.push(Row { line: index + 1, cells }) }
  }

  rows
}

fn split_cells(line: Str, separator: csv.Separator) -> List<Text> {
  if not line.has('"') {
    return line.split(separator).list().map(cell => Text(cell.trim()))
  }

  leniency = csv.Leniency { quotes: :allow_bare, trim_around_quotes: true }
  rows = csv.rows(csv.repair(line, separator, leniency), separator) catch _ { return [] }
  (rows.first() else return []).map(cell => Text(cell.trim()))
}

test "cells are split at commas, tabs or semicolons, and blank lines keep their numbers" {
  text = "\u{feff}a,b\r\n\r\n,\r\n c , d\r\n".replace(",", each(",", "\t", ";"))
  expect split_rows(text)
    == [Row { line: 1, cells: ["a", "b"] }, Row { line: 4, cells: ["c", "d"] }]
}

test "a quote that's never closed doesn't swallow the next line" {
  expect split_rows("a, \"b,c\"\nd,\"e\nf,g").map(row => row.cells.join("+"))
    == ["a+b,c", "", "f+g"]
}
