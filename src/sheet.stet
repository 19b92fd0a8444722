// Reads a CSV file by its column names, and says which line and cell is at fault.
import csv
import time { Date }
import unicode
import ./records { Money, Name }
import ./spelling

pub data BadRow { line: Int, problem: Text }

pub type Row { header: [Text], cells: [Text], line: Int }

// Fails unless the header has all of `columns`, even those whose cells may be blank. Otherwise a
// misspelled "until" would quietly make every limit permanent.
pub fn each_row(text: Str, columns: [Str], handle: fn(Row) fails BadRow) {
  // A named reader would refuse a name that two unused columns share, and a short blank row.
  var reader = csv.reader(text, ',')
  has_header = next_filled_row(edit reader)
  header = if has_header { reader.row.map(name => unicode.name_key(name)) } else { [] }
  line = if has_header { reader.line } else { 1 }
  for column in columns {
    count = header.count(name => name == column)
    if count == 0 {
      fail BadRow { line, problem: "there's no column named {column}" }
    }

    if count > 1 {
      fail BadRow { line, problem: "two columns are named {column}" }
    }
  }

  while next_filled_row(edit reader) {
    row = Row { header, cells: reader.row, line: reader.line }
    if row.cells.size != header.size {
      fail row.refusal("a row has a different number of cells than the header")
    }

    handle(row)
  }
}

// Spreadsheets export an empty row as a line of commas.
fn next_filled_row(edit reader: csv.Reader) -> Bool {
  loop {
    has_row = reader.next() catch e { fail BadRow { line: e.line, problem: "{e.kind.message()}" } }
    if not has_row { return false }
    if not reader.row.all(cell => cell.is_blank()) { return true }
  }
}

pub fn Row.refusal(self, problem: Str) -> BadRow { BadRow { line: @line, problem } }

pub fn Row.text_or_blank(self, column: Str) -> Text {
  at = @header.find_where(name => name == column)
    else panic("the header was checked for this column")
  unicode.trim(@cells[at])
}

fn Row.is_blank(self, column: Str) -> Bool { @text_or_blank(column).is_empty() }

pub fn Row.text(self, column: Str) -> Text {
  cell = @text_or_blank(column)
  if cell.is_empty() { fail @refusal("{column} is blank") }
  cell
}

// A person's name.
pub fn Row.name(self, column: Str) -> Name { Name(@text_with_letter_or_digit(column)) }

pub fn Row.supplier(self, column: Str) -> Text { @text_with_letter_or_digit(column) }

// Otherwise all placeholders, such as "-" and "???", would be one supplier or one person.
fn Row.text_with_letter_or_digit(self, column: Str) -> Text {
  cell = @text_or_blank(column)
  if not spelling.has_letter_or_digit(cell) { fail @refusal("{column} is blank") }
  cell
}

pub fn Row.date(self, column: Str) -> Date {
  cell = @text(column)
  Date.parse(cell) else fail @refusal("{column} should be a date like 2026-03-31, not \"{cell}\"")
}

pub fn Row.optional_date(self, column: Str) -> Date? {
  if @is_blank(column) { none } else { @date(column) }
}

pub fn Row.money(self, column: Str) -> Money {
  cell = @text(column)
  parse_money(cell) else fail @refusal("{column} should be an amount like 1234.50, not \"{cell}\"")
}

pub fn Row.optional_money(self, column: Str) -> Money? {
  if @is_blank(column) { none } else { @money(column) }
}

// Money.read alone would take a sign, an exponent such as 1.2E+07, which a spreadsheet has already
// rounded, and 5.000, which is five thousand in much of the world.
fn parse_money(cell: Str) -> Money? {
  (whole, fraction) = cell.cut('.')
  cents = fraction else ""
  if cents.size > 2 or not concat([whole, cents]).all(byte => byte.is_digit()) { return none }
  Money.read(cell)
}

expect parse_money("4999.99") == 4999.99
expect parse_money("0.1") == 0.10
expect parse_money("5000") == 5000

expect parse_money(each("-1", "1e3", "5.000", "1,000", "$5", ".", "1.2.", "92233720368547758.08"))
  is none
