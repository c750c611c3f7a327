// How a summary sees a row: its definition, with each column given by position.

import ./filter { Check, belongs }
import ./group { Form, Response, SpecResponse }
import ./lows { Capacity }
import ./members { Member }
import ./pager { page_size }
import ./record_pages { word_size }

// Which of a row's cells make its group's key, which one is the measure, and how many answers each
// group keeps at either end. The rest is as in a definition.
pub data Layout {
  key_columns: List<Size>,
  measure_column: Size,
  capacity: Capacity,
  filter: List<Check> = [],
  missing: List<Int> = [],
  weight_column: Size? = none,
}

pub inline fn Layout.response_of(self, cells: [Int]) -> Response {
  claim result.as_spec() == @member_of(cells).response

  measure = cells[@measure_column]
  Response {
    answer: if @missing.has(measure) { none } else { measure },
    weight: if @weight_column is some(column) { cells[column] } else { 1 },
  }
}

// Whether two rows only differ in ways that the summary ignores.
pub fn Layout.sees_alike(self, a: [Int], b: [Int]) -> Bool {
  claim result == (@member_of(a) == @member_of(b))

  @response_of(a) == @response_of(b) and @key_columns.all(column => a[column] == b[column])
}

pub fn Layout.form(self) -> Form { group.form_for(@missing, @weight_column is not none) }

// A saved record is a group and then its key.
pub fn Layout.record_size(self) -> Int { @form().record_size + @key_columns.size * word_size }

// A group and its key have to fit in a page.
pub fn max_key_width(form: Form) -> Size { (page_size - form.record_size) / word_size }

// Claims say what a row means to a summary in terms of these.

pub spec fn Layout.member_of(self, cells: [Int]) -> Member {
  measure = cells.get(@measure_column) else 0
  Member {
    key: @key_columns.map(column => cells.get(column) else 0),
    response: SpecResponse {
      answer: if every code in @missing { code != measure } { measure } else { none },
      weight: if @weight_column is some(column) { cells.get(column) else 0 } else { 1 },
    },
  }
}

pub spec fn Layout.members_of(self, row: [Int]?) -> [Member] {
  if row is some(cells) and belongs(cells, @filter) { [@member_of(cells)] } else { [] }
}

pub spec fn Layout.members_in(self, rows: [List<Int>]) -> [Member] {
  opaque

  rows.filter(cells => belongs(cells, @filter)).map(cells => @member_of(cells))
}

pub proof fn Layout.members_grow(self, rows: [List<Int>], at: Int) {
  require 0 <= at < rows.size
  claim @members_in(rows[..at + 1]) == @members_in(rows[..at]) + @members_of(rows[at][..])
}
