import ./corpus { Crawl, Name, csv_rows }
import ./learn { members_by_site }
import ./model { Model, Required }
import ./samples { history_of }

fn keys_of(names: [Name]) -> List<Text> { names.map(name => copy name.key).sorted() }

test "after each drop, those that fall short are the slow model's" (
  crawl: Crawl,
  drops: List<Name>,
  required: Required,
  pairs_per_exception: Required,
) {
  visits = crawl.visits().filter(visit => visit.link.site == :one)
  history = history_of(csv_rows(visits))
  members = members_by_site(history).values().flat_map(own => own)
  var group = Name.all.filter(name => holders_by_name(history, members).has(name.key))
  pages = members.group_by(at => history[at].address.identity(_ => true)).values()
  threshold = Threshold { required, pairs_per_exception }
  var narrowing = Narrowing.new(history, pages, Set(), Set.of(keys_of(group)), threshold)
  for dropped in drops {
    if not group.has(dropped) { continue }
    group.retain(name => name != dropped)
    narrowing.drop([dropped.key])

    model = Model { visits, firm: [], soft: group }
    short = group.filter(
      name => model.pairs(name)
        < max(required, pairs_per_exception * model.exceptions_against(name))
    )
    expect narrowing.short.keys().sorted() == keys_of(short)
  }
}
