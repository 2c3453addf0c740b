// Picks one page out of a sorted list that strangers can make as long as they like. Each row is
// looked at once, and only the ids and sort values of those up to the page's end are held.
import text_search
import extra/data_table { Query, ServerPage, Sort }
import extra/text_order

// What a row is sorted by in one column. Blanks go last in both directions.
pub type Value = number(Int) | text(Text) | blank

// Sorts without regard to case or accents, and with "Top 2" before "Top 10".
pub fn alphabetical(text: Str) -> Value { :text(text_order.sort_key(text)) }

// `words` are a query's `search_words`.
pub fn has_words(text: Str, words: [Text]) -> Bool {
  folded = text_search.fold(text)
  words.all(word => folded.contains(word))
}

data Row { id: Text, values: List<Value> }

pub type Pager { query: Query, sorts: List<Sort>, total: Int, kept: Heap<Row> }

// `usual_sort` is written as a query's is. It settles whatever the query's own order doesn't.
pub fn Pager.new(query: Query, usual_sort: Str) -> Pager {
  sorts = data_table.read_sorts("{query.sort},{usual_sort}")
  Pager { query, sorts, total: 0, kept: Heap() }
}

// `value_in` is given the field of each column that's sorted by.
pub fn Pager.add(edit self, id: Str, value_in: fn(Str) -> Value) {
  @total += 1
  row = Row { id, values: @sorts.map(sort => value_in(sort.field)) }
  if @kept.size < @query.offset() + @query.limit() {
    @kept.push(row, (a, b) => is_before(@sorts, b, a))
  } else if @kept.peek() is some(last) and is_before(@sorts, row, last) {
    @kept.replace_first(row, (a, b) => is_before(@sorts, b, a))
  }
}

// The ids on the page that was asked for, or on the last if there's no such page.
pub fn Pager.page(take self) -> ServerPage<Text> {
  Pager { query, sorts, total, kept } = take self
  var rows = kept.into_list()
  rows.sort_with((a, b) => is_before(sorts, a, b))
  ServerPage { rows: query.page_of(rows).rows.map(row => copy row.id), total, query }
}

// Ties go by id, so that no row is on two pages.
fn is_before(sorts: [Sort], a: Row, b: Row) -> Bool {
  for i, sort in sorts {
    if a.values[i] == b.values[i] { continue }
    return match (a.values[i], b.values[i]) {
      (:number(x), :number(y)) => (x < y) != sort.is_descending
      (:text(x), :text(y)) => (x < y) != sort.is_descending
      else => b.values[i] is :blank
    }
  }

  a.id < b.id
}
