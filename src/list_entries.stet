// The entries of a vendor's list, and what they're refused for.
part of state

pub type Mark = terminal | program
pub data ListedPerson { reference: Name, name: Name }
pub type ListedHolder = person(ListedPerson) | marked(Mark)
pub ListedHolder is Json { tag = :untagged }

// One login in a list. Its name isn't an Identifier, since an older login's may hide a character.
pub data Entry { name: Name, feeds: List<Code>, holder: ListedHolder? }
pub Entry is Json

// Each login's feeds, by its name's key.
type ListedFeeds = Map<Text, Set<Code>>

fn State.listed_feeds(self, entries: [Entry]) -> ListedFeeds {
  claim if succeeds { holds_feeds_of(result, entries) }

  var listed = ListedFeeds()
  for at, entry in entries {
    invariant holds_feeds_of(listed, entries[..at])

    key = unicode.name_key(entry.name)
    if listed.has(key) {
      fail bad_entry(at, "name", "is listed twice", "repeated_login")
    }

    if entry.feeds.find_where(feed => not @feeds.has(feed)) is some(unknown) {
      fail bad_entry(at, "feeds[{unknown}]", "isn't a listed feed", "unknown_feed")
    }

    listed[key] = Set.of(entry.feeds)
  }

  listed
}

// For each reference's key, the position of the first entry that has it, and the person there.
type FirstMentions = Map<Text, (Int, ListedPerson)>

fn first_mentions(entries: [Entry]) -> FirstMentions {
  var mentions = FirstMentions()
  for at, entry in entries {
    if entry.holder is some(:person(person)) {
      _ = mentions.get_or_insert(unicode.name_key(person.reference), (at, person))
    }
  }

  mentions
}

// A reference with two names, such as "N/A", stands for different people. A list never changes an
// existing login's holder, so that only matters if it would link a new one.
fn State.check_names(
  self,
  viewer: Viewer,
  vendor: Code,
  entries: [Entry],
  mentions: FirstMentions,
) {
  claim if succeeds {
    every entry in entries {
      has_login(@logins, viewer.firm, vendor, entry.name) or has_one_name(entries, entry)
    }
  }

  var linked = Set<Text>()
  for at, entry in entries {
    invariant every done in entries[..at] {
      if done.holder is some(:person(person)) {
        linked.has(unicode.name_key(person.reference))
          or has_login(@logins, viewer.firm, vendor, done.name)
      }
    }

    if entry.holder is some(:person(person)) and @find_login(viewer, vendor, entry.name) is none {
      linked.add(unicode.name_key(person.reference))
    }
  }

  for at, entry in entries {
    some(:person(person)) = entry.holder else continue
    key = unicode.name_key(person.reference)
    (_, first) = mentions[key]
    if linked.has(key) and unicode.name_key(person.name) != unicode.name_key(first.name) {
      fail bad_entry(at, "holder.name", "isn't the list's first for that reference", "two_names")
    }
  }
}

fn bad_entry(at: Int, field: Str, reason: error.Sentence, code: error.Sentence) -> error.Error {
  error.with_field(error.bad_request(reason, code), "logins[{at}].{field}")
}

fn check_identifier(text: Str, at: Int, field: Str) {
  if not hides_nothing(text) {
    fail bad_entry(at, field, "can't have a control or format character", "bad_request")
  }
}
