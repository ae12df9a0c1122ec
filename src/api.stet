// What the routes have in common: lists that come in pages, quotas and limits.
import error
import json { Json }
import server/http

pub type PageSize = Int where 1 <= it <= 500

// `from` is the `next` of the page before.
pub data Paging { from: Text = "", limit: PageSize = 100 }
pub Paging is http.Query

pub data Page<Item> { items: List<Item>, next: Text? }
pub Page<Item: Json> is Json { writes_null = true }

// The page for a search that has at most one match.
pub fn page_of_match<Item>(take found: Item?) -> Page<Item> {
  Page { items: if take found is some(item) { [item] } else { [] }, next: none }
}

// The memory that one request may use to count a month, in bytes. Inside the quotas, a month can
// have a million users, and 15 million pairs of a user and a grant.
pub const counting_memory = 1 << 30

pub fn check_quota(wanted: Int, limit: Int) {
  if wanted > limit {
    fail error.conflict("There can be at most {limit} of those.", code: "quota")
  }
}
