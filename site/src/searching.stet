import text_search

// Whether every word of the search is in the name, in any order.
pub fn matches(name: Str, search: Str) -> Bool {
  search.split(' ').list().all(word => text_search.contains(name, word))
}

expect matches("Crème Silk Sand", " sand  CREME") and not matches("Crème Silk Sand", "silk honey")
