import ./corpus { Crawl, Name, csv_rows }
import ./evidence { holders_by_name }
import ./learn { members_by_site }
import ./model { is_safe, support }
import ./samples { history_of }

test "trials agree with the slow model, however parameters were ignored and heeded again" (
  crawl: Crawl,
  steps: List<Name>,
) {
  visits = crawl.visits().filter(visit => visit.link.site == :one)
  history = history_of(csv_rows(visits))
  members = members_by_site(history).values().flat_map(own => own)
  holders = holders_by_name(history, members)
  var merging = Merging.new(history, members)
  for name in steps {
    own = holders.get(name.key) else continue
    if merging.ignored.has(name.key) {
      merging.heed(name.key, own)
      continue
    }

    more = Name.all.filter(each => each == name or merging.ignored.has(each.key))
    match merging.trial(name.key, own) {
      :conflict(_) => expect not is_safe(visits, more)
      :safe(pairs) => expect pairs.size == support(visits, more, name)
    }

    expect (merging.ignore(name.key, own) is none) == is_safe(visits, more)
  }
}
