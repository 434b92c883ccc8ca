// How the reader's choices are kept in the page's address and in a link, as in
// `/?year=oooonn&promise=60&follow=may`.
import browser
import router
import url
import ./calendar { Month }
import ./promise { Promise }
import ./tenure { Tenure }

pub data Choices { tenure: Tenure, promise: Promise, followed: Month? }

// An address gives them by these names, and in this order.
type Parameter = year | promise | follow

// This is none for a parameter that's left out.
fn Parameter.value_for(self, choices: Choices) -> Text? {
  match self {
    :year => choices.tenure.code()
    :promise => choices.promise.code()
    :follow => choices.followed?.name
  }
}

// What the address says now. Having no year is the same as having an empty one.
fn Parameter.given(self) -> Text? {
  value = router.query(@name)
  if self == :year { value else "" } else { value }
}

pub fn given_choices() -> Choices {
  Choices {
    tenure: Tenure.from_code(Parameter.year.given() else ""),
    promise: Promise.from_code(Parameter.promise.given() else ""),
    followed: Month.from_name(Parameter.follow.given() else ""),
  }
}

// Rewrites the address, unless it already gives these choices.
pub fn show(choices: Choices) {
  if Parameter.all.all(parameter => parameter.given() == parameter.value_for(choices)) { return }
  router.replace(with_choices(router.url, choices))
}

// A link opens at the desk, and has none of the address's other parameters.
pub fn link_to(choices: Choices) -> Text {
  here = window.location
  "{here.origin}{here.pathname}?{query_for(choices)}#office"
}

fn query_for(choices: Choices) -> Text {
  var query = ""
  for parameter in Parameter.all {
    url.add_param(edit query, parameter.name, parameter.value_for(choices) else continue)
  }

  query
}

// Keeps the address's other parameters and its fragment. The router can replace a parameter, but
// has no way to drop one.
fn with_choices(address: Str, choices: Choices) -> Href {
  page = address.cut('#').0
  var relative = "?{query_for(choices)}"
  for part in (page.cut('?').1 else "").split('&') {
    is_own = Parameter.all.any(parameter => url.find_param(part, parameter.name) is not none)
    if not is_own and not part.is_empty() { relative.add("&{part}") }
  }

  // A browser escapes all that an Href can't hold, apart from a backslash.
  relative.add(address[page.size..])
  safe_href(relative.replace(`\`, "%5C")) else panic("a query is a safe address")
}
