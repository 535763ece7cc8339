// Reads back what the page hands to the scrutineers, and compares it with the plain count.
import test_tabs { BrowserTab, css }
import ../driver { open_with, show_question, show_result, turnout }
import ../rules/model { Walk, crowd, plain_count, society }

with test_tabs

const choices: List<Text> = ["For", "Against", "Abstain"]

fn is_cast(walk: Walk) -> Bool { walk.fate is :in_person | :by_proxy }

fn label_of(choice: Int?) -> Text { choices[choice else return "Free"] }

fn names_where(walks: [Walk], is_wanted: fn(Walk) -> Bool) -> List<Text> {
  List
    .filled_by(walks.size, at => at)
    .filter(at => is_wanted(walks[at]))
    .map(at => "Member {at}")
    .sorted()
}

// Each line of a card, as its owner and its instruction.
fn lines_on(tab: BrowserTab, card: Str) -> List<Text> {
  (owners, marked) =
    (tab.texts(css("{card} li > span:first-child")), tab.texts(css("{card} li .choice")))
  List.filled_by(owners.size, at => "{owners[at].cut_text(" via ").0}: {marked[at]}").sorted()
}

fn lines_for(walks: [Walk], holder: Int) -> List<Text> {
  var lines = List<Text>()
  for at, walk in walks {
    if not is_cast(walk) or walk.to != holder { continue }
    owner = if at == holder { "Own vote" } else { "Member {at}" }
    lines.push("{owner}: {label_of(walk.choice)}")
  }

  lines.sorted()
}

fn turned_away_on(tab: BrowserTab, card: Str) -> List<Text> {
  notices = tab.texts(css("{card} .notice"))
  listed = notices.filter_map(
    notice => notice.strip_prefix("Over the limit, and not to be cast: ").map(names => Text(names))
  )
  names = listed.first() else return []
  names.replace(" and ", ", ").split_text(", ").list().map(name => Text(name)).sorted()
}

test "the cards, the totals and the unused votes agree with the plain count, on every question" {
  set_time_limit(2m)
  people = crowd(each(1, 2), 40)
  tab = open_with(society(people, 2, 2))
  var turned_away = 0
  for question in 0..3 {
    walks = plain_count(people, question, 2, 2)
    show_question(tab, question + 1)

    unused = names_where(walks, walk => not is_cast(walk) and walk.fate != :not_eligible)
    (in_person, by_proxy) =
      (walks.count(walk => walk.fate == :in_person), walks.count(walk => walk.fate == :by_proxy))
    expect turnout(tab) == "{in_person} in person, {by_proxy} by proxy, {unused.size} unused"
    expect tab.texts(css(".tally li")) == [some(0), some(1), some(2), none].map(choice => {
      "{walks.count(walk => is_cast(walk) and walk.choice == choice)} {label_of(choice)}"
    })

    show_result(tab, "Unused votes")
    expect tab.texts(css(".unused dt button")).sorted() == unused

    show_result(tab, "Voting cards")
    holders =
      List.filled_by(people.size, at => at).filter(at => not lines_for(walks, at).is_empty())
    expect tab.texts(css(".voting-card h3")) == holders.map(at => "Member {at}")
    expect tab.texts(css(".total b")) == holders.map(at => "{lines_for(walks, at).size}")
    for place, holder in holders {
      card = ".voting-card:nth-child({place + 1})"
      expect lines_on(tab, card) == lines_for(walks, holder)
      over_limit = names_where(walks, walk => walk.fate == :over_limit and walk.to == holder)
      expect turned_away_on(tab, card) == over_limit
      turned_away += over_limit.size
    }
  }

  expect turned_away > 0
}
