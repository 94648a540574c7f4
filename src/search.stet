// Takes apart what someone searches, filters and sorts by. A request can hold megabytes of that, so
// each part is bounded before it's read.
import calls
import text_search
import extra/data_table { Query, Sort }

// A longer search is cut and not refused, since someone may have pasted a paragraph.
const most_search_bytes = 200

// This is enough to check 500 skills and every stage.
const most_filter_bytes = 20_000

const most_sort_bytes = 200

// `words` are in lower case, and have no accents.
pub type Search { words: List<Text> }

pub fn Search.new(typed: Str) -> Search {
  Search { words: Query { search: typed.first_bytes(most_search_bytes) }.search_words() }
}

// Whether each of its words is in one of `texts`, ignoring case and accents.
pub fn Search.matches(self, texts: [Str]) -> Bool {
  if @words.is_empty() { return true }
  folded = texts.map(text => text_search.fold(text))
  @words.all(word => folded.any(text => text.contains(word)))
}

// The values that are checked in one column's filter.
pub fn checked(query: Query, column: Str) -> Set<Text> {
  if query.filter.size > most_filter_bytes { fail calls.invalid("That filter is too long.") }
  Set.of(query.filter_values(column))
}

pub fn order(query: Query, default_column: Str) -> Sort {
  if query.sort.size > most_sort_bytes { fail calls.invalid("That sort order is too long.") }
  query.order(default_column)
}
