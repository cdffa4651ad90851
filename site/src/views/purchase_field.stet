// The field that says which views are purchases, by their pages or by patterns.
import text_search
import widgets/combobox { MultiSelect, Option }
import ../rules/patterns { Pattern, parts_of, read_pattern }
import ../state/dataset
import ./figures { Address, counted }

pub view PurchaseField() {
  var search = ""
  live entries = dataset.purchase_entries
  live chips = @entries.patterns.map(pattern_option) + @entries.pages.map(page => page_option(page))
  live patterns = patterns_found(@search.trim())

  fn change(options: [Option]) {
    (was, now) = (Set.of(@chips.map(chip => chip.value)), Set.of(options.map(it => it.value)))
    var choice = copy @entries
    choice.pages.retain(page => now.has(page_option(page).value))
    choice.patterns.retain(pattern => now.has(pattern_option(pattern).value))
    for added in options.filter(option => not was.has(option.value)) {
      if added == page_option(added.label) {
        choice.pages.push(added.label)
      } else {
        choice.add_pattern(read_pattern(added.label))
      }
    }

    dataset.choose_purchase_pages(choice)
  }

  <div class="purchase-pages">
    <label for="purchase-pages">"A purchase is a view of"</label>
    <MultiSelect
      id="purchase-pages"
      placeholder={if dataset.purchase_pages.is_empty() { "Choose a page…" }}
      autocapitalize="none"
      chosen={@chips}
      options={
        @patterns.map(found => pattern_option(found.pattern))
          + dataset.search_unchosen(@search).map(page => page_option(page.name))
      }
      no_options={why_nothing_is_offered(@search.trim())}
      on.search={@search = value}
      on.change={change(value)}
    >
      view row(option) {
        <Address text={option.label}/>
        if @patterns.first_where(found => pattern_option(found.pattern) == option) is some(found) {
          <small>{counted(found.pages, "page")}</small>
        }
      }
    </MultiSelect>
  </div>
}

// A real page's name may look like a pattern, so an option's value says which it is.
fn page_option(page: Str) -> Option { Option { value: "page {page}", label: page } }

fn pattern_option(pattern: Pattern) -> Option {
  Option { value: "pattern {pattern.text}", label: pattern.text }
}

data Found { pattern: Pattern, pages: Int = 0 }

// The pattern that's been typed, and those of the groups whose names have this text. One with no
// match would undo the whole choice, so it's left out.
fn patterns_found(text: Str) -> List<Found> {
  if text.is_empty() { return [] }
  typed: List<Pattern> = [read_pattern(text)] catch _ { [] }
  named = dataset.groups.patterns.filter(
    pattern => pattern.text != text and text_search.contains(pattern.text, text)
  )
  var found = (typed + named).map(pattern => Found { pattern })
  if found.is_empty() { return found }

  for page in dataset.real_pages {
    parts = parts_of(page.name)
    for edit one in found { one.pages += Int(one.pattern.fits(parts)) }
  }

  found.filter(one => one.pages > 0)
}

fn why_nothing_is_offered(text: Str) -> Text {
  if not text.has('*') {
    is_chosen = dataset.purchase_pages.any(page => text_search.contains(page, text))
    return if is_chosen { "That already counts as a purchase." } else { "No page has that name." }
  }

  pattern = read_pattern(text) catch refusal { return refusal.reason }
  if dataset.purchase_entries.patterns.has(pattern) {
    "That already counts as a purchase."
  } else {
    "No page matches that pattern."
  }
}
