// The field that says which views are purchases, by their pages or by patterns.
import text_search
import widgets/combobox { MultiSelect, Option }
import ../rules/patterns { Pattern, parts_of, read_pattern }
import ../state/dataset
import ./figures { Address, counted }
import ./page_list { PageList }

// The field has room for this many pages, and the rest are in the list of them all.
const most_page_chips = 4

pub view PurchaseField() {
  var search = ""
  live entries = dataset.purchase_entries
  live unshown = max(0, @entries.pages.size - most_page_chips)
  live chips = @entries.patterns.map(pattern_option)
    + @entries.pages[..@entries.pages.size - @unshown].map(page => page_option(page))
  live patterns = patterns_found(@search.trim())
  live offered = @patterns.map(found => pattern_option(found.pattern))
    + dataset.search_unchosen(@search).map(page => page_option(page.name))

  fn change(options: [Option]) {
    removed = @chips.filter(chip => not options.has(chip))
    var choice = copy @entries
    choice.pages.retain(page => not removed.has(page_option(page)))
    choice.patterns.retain(pattern => not removed.has(pattern_option(pattern)))
    for added in options.filter(option => not @chips.has(option)) {
      if added == page_option(added.label) {
        choice.pages.push(added.label)
      } else {
        choice.add_pattern(read_pattern(added.label))
      }
    }

    dataset.choose_purchase_pages(choice)
  }

  <div class="purchase-pages" class.several={@chips.size > 1}>
    <label for="purchase-pages">"A purchase is a view of"</label>
    <MultiSelect
      id="purchase-pages"
      placeholder="Page or /pattern/*"
      autocapitalize="none"
      chosen={@chips}
      options={@offered.sorted_by(option => option.label != @search.trim())}
      no_options={why_nothing_is_offered(@search.trim())}
      on.search={@search = value}
      on.change={change(value)}
    >
      view chip(option) { <Address text={option.label}/> }
      view row(option) {
        <Address text={option.label}/>
        if @patterns.first_where(found => pattern_option(found.pattern) == option) is some(found) {
          <small>{counted(found.pages, "page")}</small>
        }
      }
    </MultiSelect>
    <Total unshown={@unshown}/>
  </div>
}

// How many pages are purchases, which opens the list of them all.
view Total(unshown: Int) {
  var is_open = false
  live total = dataset.purchase_pages.size

  fn remove(page: Str) {
    var choice = copy dataset.purchase_entries
    choice.pages.retain(other => other != page)
    dataset.choose_purchase_pages(choice)
  }

  if @total > 1 or not dataset.purchase_entries.patterns.is_empty() {
    <span class="total">
      if unshown > 0 { "and {unshown.with_commas()} more · " }
      <button class="link" on.click={@is_open = true}>"{counted(@total, "page")} in all"</button>
    </span>
  }
  if @is_open {
    <PageList
      title="Purchase pages"
      pages={dataset.real_pages.filter(page => dataset.purchase_pages.has(page.name))}
      removable={Set.of(dataset.purchase_entries.pages)}
      on.remove={remove(value)}
      on.close={@is_open = false}
    />
  }
}

// A real page's name may look like a pattern, so an option's value says which it is.
fn page_option(page: Str) -> Option { Option { value: "page {page}", label: page } }

fn pattern_option(pattern: Pattern) -> Option {
  Option { value: "pattern {pattern.text}", label: pattern.text }
}

data Found { pattern: Pattern, pages: Int = 0 }

// The pattern that's been typed, and those of the groups whose names have this text. One with no
// match would undo the whole choice, so it's left out.
fn patterns_found(text: Str) -> List<Found> {
  if text.is_empty() { return [] }
  typed: List<Pattern> = [read_pattern(text)] catch _ { [] }
  named = dataset.groups.patterns.filter(
    pattern => pattern.text != text and text_search.contains(pattern.text, text)
  )
  var found = (typed + named).map(pattern => Found { pattern })
  if found.is_empty() { return found }

  for page in dataset.real_pages {
    parts = parts_of(page.name)
    for edit one in found { one.pages += Int(one.pattern.fits(parts)) }
  }

  found.filter(one => one.pages > 0)
}

fn why_nothing_is_offered(text: Str) -> Text {
  if not text.has('*') {
    is_chosen = dataset.purchase_pages.any(page => text_search.contains(page, text))
    return if is_chosen { "That already counts as a purchase." } else { "No page has that name." }
  }

  pattern = read_pattern(text) catch refusal { return refusal.reason }
  if dataset.purchase_entries.patterns.has(pattern) {
    "That already counts as a purchase."
  } else {
    "No page matches that pattern."
  }
}
