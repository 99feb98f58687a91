// The pages in which machines and bags are listed.
import json { Json }

pub const page_size = 100

// How many rows to read for a page. The last only shows that more remain.
pub const rows_to_read = page_size + 1

pub data Page<T> { items: List<T>, next: Text? }
pub Page<T: Json> is Json { writes_null = true }

pub fn page<Row, T: Owned>(rows: [(Text, Row)], to_item: fn(Str, Row) -> T) -> Page<T> {
  Page {
    items: rows.first_items(page_size).map(((key, row)) => to_item(key, row)),
    next: if rows.size > page_size { copy rows[page_size - 1].0 } else { none },
  }
}
