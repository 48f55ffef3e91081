// A link opens the puzzle that it names, or else the page says which one it opened.
import test_tabs { css, open_tab }
import ../rules/building { Building }
import ./helpers/notices { bad_link, notices }
import ./helpers/player { sign }

with test_tabs

test "with no link, a first visit opens Cottage No. 1" {
  tab = open_tab("/")
  expect sign(tab) == "Cottage No. 1" and tab.address() == "/?puzzle=cottage-1"
}

test "a link opens its own puzzle" {
  tab = open_tab("/?puzzle=tower-3")
  expect sign(tab) == "Tower No. 3"
  expect tab.texts(css(".metered .letter")) == ["V", "Y"]
  expect tab.texts(css(".metered .figure")) == ["22°", "65°"]
  expect tab.texts(css(".inlet .letter")).join("") == "ABCDEKP"
}

test "capitals in a link don't matter, and a link to no puzzle says what opened" {
  tab = open_tab("/?puzzle=Tower-5")
  expect sign(tab) == "Tower No. 5" and tab.address() == "/?puzzle=tower-5"
  expect notices(tab).is_empty()
  tab.visit("/?puzzle=tower-10000")
  expect sign(tab) == "Tower No. 5"
  expect notices(tab) == ["That link doesn't name a puzzle, so here's Tower No. 5."]
  tab.reload()
  expect notices(tab).is_empty()
  tab.visit("/")
  expect notices(tab).is_empty()
}

test "another spelling of a puzzle opens it without a word, and becomes the usual one" {
  tab = open_tab("/?puzzle=HOTEL-012")
  expect sign(tab) == "Hotel No. 12" and tab.address() == "/?puzzle=hotel-12"
  expect notices(tab).is_empty()
}

type Numeral = Int where -1 <= it <= 10_001
type Capitals = List<Bool> where it.size <= 10

test "any link opens the puzzle that it names, or else says which one it opened" (
  building: Building,
  number: Numeral,
  capitals: Capitals,
  is_misspelled: Bool,
) {
  set_time_limit(120s)
  var name = ""
  for at in 0..building.name.size {
    letter = building.name[at..at + 1]
    name.add(if capitals.get(at) == true { letter.upper_ascii() } else { letter })
  }

  tab = open_tab("/?puzzle={name}{if is_misspelled { "s" } else { "" }}-{number}")
  if 1 <= number <= 9999 and not is_misspelled {
    expect sign(tab) == "{building.title} No. {number}" and notices(tab).is_empty()
    expect tab.address() == "/?puzzle={building.name}-{number}"
  } else {
    expect sign(tab) == "Cottage No. 1" and notices(tab) == [bad_link("Cottage No. 1")]
    expect tab.address() == "/?puzzle=cottage-1"
  }
}

test "a link whose puzzle is cut short or garbled says so" {
  slug = each("", "tower", "tower-", "-5", "tower-5.", "%FF", "igloo-3", "hotel-0")
  tab = open_tab("/?puzzle={slug}")
  expect notices(tab) == [bad_link("Cottage No. 1")]
  expect sign(tab) == "Cottage No. 1" and tab.address() == "/?puzzle=cottage-1"
}
