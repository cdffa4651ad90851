# Where Visitors Go Next

This web page answers questions such as "do shoppers who check the shipping page go on to buy?" You
build a trail of pages, one step at a time. It counts the visits that followed the whole trail, and
how many of those later bought. It runs in your browser, and your events never leave it.

## Starting it

You need Stet, and Node 22.15 or later. Run this in the project's folder, and open the address that
it prints.

    stet run --watch

The page opens on a sample shop, at its shipping page. To see why whole trails matter, add `/cart`
before it, undo that, and add `/product`. Stet's pages are experimental, and this one has only been
tried in Chromium.

## Getting an answer from your own events

Each line needs a visitor, a time and a page, as these have.

    visitor,time,page
    ann,2026-12-03 09:00,/cart
    ann,2026-12-03 09:01,/shipping
    ann,2026-12-03 09:04,/thanks
    bo,2026-12-03 10:00,/cart
    bo,2026-12-03 10:02,/shipping
    cy,2026-12-03 11:00,/thanks
    cy,2026-12-03 11:01,/shipping

1. Press "Use your own events", and paste the lines. The dialog shows which columns it found, and
   says "7 page events read." It would also list any lines that it will leave out.
2. Press "Explore these events". The headline says "3 visits saw /shipping. 33% later bought." Only
   Ann is credited, since Cy bought before seeing that page.
3. Check the field "A purchase is a view of", since it starts as a guess. Here it has `/thanks`.
4. Under "Came from", pick `/cart`. The headline says "2 visits saw /cart, then /shipping. 50% later
   bought."

From there you can grow the trail at either end, or start another from any page. You can pin trails
to compare them on one scale, and download the comparison. The visits behind the figures are listed
at the bottom, so that you can check them. Read the [known limits](#known-limits) before you rely on
a figure.

## What is proved, and what is only tested

These are proved for all inputs, for calls that return, though not that a call never panics. They
hold for the events as they were read, and for the purchase pages that are shown. A step can be a
group, and a view can be a merged run.

- **A visit counts if and only if it contains the entire trail in order, and it counts once.**
- **Adding a step never raises the count** of visits, or of those that later bought, at either end
  and with either kind of link. Removing a step, or letting pages fall between two, never lowers
  either count. Each of these edits changes just the part of the trail that it should.
- **A purchase made before the trail was completed is never credited to it,** even if its receipt is
  seen again in that visit. A visit is credited if and only if it has a purchase at or after the
  trail's last step, and by that purchase's time it has seen every step.
- **The figures agree with each other.** The headline's outcomes count just the visits that they
  should. Each step has the figures of the trail as far as that step, and each neighbor those of the
  whole longer trail. The list of visits has each of them once, under the outcome that it's counted
  for.
- **Groups never change the events, the visits, or how many of those bought.** A trail with no
  grouped page keeps each visit's outcome, whether or not views are merged.
- **Merging keeps every event, and loses no visit or credited purchase,** unless the trail has the
  same step twice running. It credits a purchase only if the visit had seen every step, in order, by
  then. A trail of one step keeps each visit's outcome.
- **Reading loses no row unreported.** Each row below the header is an event, or is counted under
  exactly one reason. Leaving out repeats keeps each visitor's pages and times, and each move from
  one page straight to another. Every event is then in exactly one visit.

The table says how the other rules are checked. They're given in full in the next section.

| Subject | This is proved | This is only tested |
|-|-|-|
| Reading | When a log is reversed, which events are repeats, the reasons' counts and order, and that the type's column is never also guessed to be the visitor's | Splitting the text, the rest of the guess at columns, and reading each cell. Each line's number and fault, which faults are one reason, the warning of extra cells, and that dropping repeats loses no visit |
| Visits | Where they're split, the order of their events, what a run is, and that nothing comes right after itself once runs are merged | That a very long visit is quick to count |
| Purchases | Which views are purchases, when your choice is used, that no purchase page is one that the events lack, and which pages a pattern replaces | The guess, the field's other edits, and that groups leave the purchase pages alone |
| Neighbors and pages | Which are listed, once each and busiest first, and the visits that began or ended with the trail | The order of those that are equally busy, and searching |
| The list of visits | Its numbers, marks and runs, and that folding hides no step or purchase | Which other views are folded up |
| The notice about order | Which visits it counts, and that any other credited visit bought at a later time or in its last step | That another order would change the answer, for credited visits and for trails of one step |
| Groups | Which patterns are taken and what they match, each page's group, that no group is there twice, and what a change does to the trail | Splitting an address at its slashes, a group's number of visits, the suggestions, and which pins are hidden |
| Rates | That the headline's figures read differently, which is checked on every call by adding decimal places | That enough places are always found, rounding, ranges, "higher" and "lower", and the small sample marks |
| Storage | That it's for this tab alone, on Stet's experimental model of pages | What a reload keeps, and what new events do to your work |

What the page passes to the rules, and all that it draws or saves, is only tested. Tests use the
page at random and compare its counts with a plain model, and others read back shops that were
counted by hand. One runs the example above. The compiler refuses code that sends a request,
navigates, or draws a link or a picture with an address, though that doesn't cover style sheets or
index.html. It was only checked by hand that a spreadsheet's cells, which are copied along with a
picture, paste as text.

## The rules

### Reading events

- You can paste events, or open a file of up to 50 MB. Commas, tabs or semicolons separate the
  cells. The columns are guessed, and you can correct them before loading.
- Times can be ISO 8601, Unix or a spreadsheet's, and are kept to the microsecond. One with no zone
  is taken as UTC.
- A line has no visitor if that cell is blank, or is just `null`, `undefined`, `none`, `n/a`,
  `(not set)`, `-` or `\N`, in any case of letters.
- Events may have a column for their type, which is compared without its case, spaces or
  underscores. A line with any type but these is left out.
  - A page view is `page_view`, `$pageview`, `page_viewed`, `screen_view`, `page`, `view` or a
    blank.
  - A purchase is `purchase`, `purchased`, `buy`, `order`, `order_completed`, `checkout_completed`
    or `transaction`. It becomes a view of the page `purchase`.
- With no header, the type's column is the first that has a cell reading `page_view` or `pageview`,
  in any case of letters. If page views go by another word, choose the column yourself, or else
  clicks and purchases are page views.
- Addresses lose their site's name and their ?query unless you untick that box. They needn't begin
  with `https://`. It's enough that what's before the first slash has a dot, and only letters of any
  alphabet, digits, dots, hyphens and perhaps a port. So `index.php/cart` and `v1.2/cart` become
  `/cart` too, while `localhost/cart`, `shop.example` and `shop.example?from=mail` stay as they are.
- A repeat is left out. That's an event with the same page, after any tidying, and exactly the same
  time as its visitor's event just before it. So a real reload goes too, if times go only to the
  minute.
- Each reason for leaving lines out is listed once, with its number of lines and its first line. The
  commonest comes first, and ties go by first line. Each unknown type is a reason, and all
  unreadable or blank times are one. After 50 reasons the rest are one total, in which a rare type
  of purchase could hide.
- A line with several faults counts for the first of its quotes, visitor, time, type and page. A
  line with nothing in any cell is passed over, but has a number.
- You're warned of lines with more cells than the header, as an unquoted comma leaves them. They're
  still read, with their later columns shifted. Empty cells at the end of a line or of the header
  don't count, so there's no warning if the cell that's pushed out is empty.

### Visits, and merging repeated views

- A visit is one visitor's events in order of time. It ends after a pause of more than 30 minutes,
  unless you choose another length.
- A run is two or more views in a row, in one visit, of the same page or of pages in the same group.
  Each of those is a view of its own, unless "Merge repeated views" is on. Then the run is one view,
  and a step is taken at its first, so nothing comes right after itself. Visits are divided before
  any merging.
- The headline, the steps, the neighbors, the pins and their download follow that switch. The totals
  at the top, each page's and group's numbers, and the rate for all visits don't.
- The switch starts off. Flipping it keeps the trail, the pins and Undo's history, even if the trail
  then has no visits.

### Trails

- "Right after" allows no pages between two steps, and "any time after" allows any number. You can
  switch each link, remove any step, and undo. Removing a step from the middle lets other pages fall
  between its two neighbors.
- A page is a neighbor if some visit went that way. A visit counts once for each way that it went,
  so the neighbors can add up to more than the trail. "Visit began here" and "Visit ended here"
  count the visits that began or ended with the trail every time that they followed it, and so count
  for no neighbor on that side.
- The list of visits shows real pages, and numbers the steps where they were first taken. A purchase
  before the trail was complete is marked "not credited", and a long visit's other views are folded
  up. A merged run is one view there, such as "/products/hat +2", and has the mark of any purchase
  in it.
- Pins are never rewritten, and one is hidden while any of its steps isn't on offer. The page counts
  those that are hidden only because a page of theirs is grouped. A pin goes by its steps' names, so
  it can't tell the group `/a/*` from a page with that very address.

### Purchases

- A purchase is a visit's first view of one of the purchase pages, whatever the groups. Its later
  views of that real page are ordinary views, as when someone goes back to a receipt. The exception
  is the page `purchase`, which counts every time.
- "Later bought" means in the same visit, once the trail has first been completed. A purchase that
  is itself the last step counts. So does one inside a merged run, if that run is the last step or
  comes after it.
- "Bought on a later visit" counts the trail's visits that had no purchase at all, if their visitor
  bought on any visit that began later. Those are shown apart, and never credited.
- The purchase pages are guessed afresh for each set of events. The guess is the page `purchase` if
  there is one, or else pages with a name like "order-confirmed" or "thank-you", or else none.
  "Thanks" counts only where no letter comes right after it, which leaves out `/thanksgiving-sale`
  but also `/ThanksPage`.
- You can choose them by name or by pattern. Your choice holds for any events that have all its
  pages and a match for each of its patterns, and otherwise the guess is used. Choosing none holds
  until other events are loaded, and so outlasts loading the same ones again.
- A pattern there means every page that it matches. It replaces the listed pages that it matches,
  and those are no longer offered. One that matches no page can't be chosen.
- The field shows its patterns and its four busiest pages, and its total opens the list of them all.

### Events with the same time

- A visitor's events with the same time keep the order of their lines, and "before" and "after" go
  by that. It may not be the order in which they happened.
- A log that's newest first is reversed. That means that its times fall somewhere and never rise,
  either through the whole log or from one of a visitor's events to their next. This is settled with
  its repeats still in, so two such exports that overlap end to end aren't reversed.
- A notice by the headline counts the visits in which only the lines' order decides "later bought".
  In those, the last purchase has exactly the same time as the view that first completed the trail.
  With merging, that's the purchase's own time and the run's first view. A visit is left out if it's
  credited with a purchase whose page is the last step, or is in its group. The notice doesn't cover
  ties among the trail's own steps, or the figures of neighbors and pins.

### Groups and patterns

- A pattern begins with `/`, and at least one of the parts between its slashes is `*` or `**`. `*`
  matches one part that isn't empty. `**` can only be last, and matches all the rest, which mustn't
  be empty. Any other part matches exactly, including its case, against pages as they were read. So
  `/products/h*` is refused, and in `/h*/*` the `h*` is just those two characters. Spaces round what
  you type are dropped.
- A group, such as `/products/*`, is named by its pattern, and a page belongs to the first group
  that matches it. A new group goes last, and a group stays listed even with no pages.
- A group that has pages replaces them as a start, a step and a neighbor, and searching for one of
  them finds the group. Repeats and purchases go by the real page, so a group can hold both
  purchases and other views.
- Up to five groups are suggested. Each is an ungrouped page with one part, other than its first,
  turned into `*`, and matches at least five ungrouped pages. The most come first, and ties go
  alphabetically.
- When the groups change, a step whose page is now in a group becomes that group, and the links
  stay. If a step's group is gone or has no pages, the trail starts afresh, as it does for new
  events. You're told of either, and Undo's history is cleared.

### Rates

- Fewer than 30 visits is a small sample. A rate's likely range is its 95% Wilson interval, and it's
  only called higher or lower if the rate for all visits is outside that. Visits are treated as
  independent, even if they have the same visitor.
- A rate, or an end of its range, is a whole percentage, with one decimal place if it's under 10%.
  Exactly none is "0%", and a few or nearly all are "<0.1%" or ">99%", and never none or all.
- In the headline, the range's ends read differently, and so do the two rates if it says "lower" or
  "higher". "10.0%" reads the same as "10%". Where they wouldn't, all four figures get as many
  decimal places as it takes, except that none stays "0%". So the headline can say 19.6% where the
  step says 20%.

### New events and reloads

- New events keep the groups and the switch for merging. They keep the trail if they have all its
  steps, and they have a group if they have one of its pages. Otherwise the trail starts afresh,
  from a page about shipping or else the busiest, or from that page's group.
- The loaded events, the pause, the switch, the purchase pages, the groups, the trail and the pins
  outlast a reload, and go when the tab is closed. The page says so if the browser won't keep
  something.
- Events beyond the browser's limit of about 5 MB can be explored, but a reload brings back the
  sample, and you have to load them again to carry on. The notice that says so goes once any events
  are loaded.
- Your corrections to the columns and to both boxes apply to events with the same first line, and
  outlast a reload even if the events don't. Two are kept: the latest, and the one that the loaded
  events were read by. If those needed none, it's the one that was latest when they were loaded. A
  reload that loses the events drops any correction made since then, so that they're read the same
  way again.
- Older saved work still opens, with merging off if it's from before the switch. A damaged group is
  dropped, and a damaged choice of purchase pages gives way to the guess. A saved trail's shape is
  checked when it's read back.

## Known limits

Each of these can mislead you, or lose your work.

- **A choice of purchase pages gives way to the guess with no notice,** if new events lack one of
  them. And if each order has its own page, a choice by name misses later orders, so use a pattern.
- **The guess at purchase pages goes by name alone.** It can take `/thanks-for-subscribing`,
  `/purchase-policy`, or an `/order/confirm` that comes before paying.
- **A viewed screen called `purchase` counts as buying,** though its type says that it's a view.
- **Receipts can't show every order.** A second one through the same address in one visit is missed,
  and a receipt that's reopened on a later visit counts again.
- **Events of unknown types don't keep a visit going,** so a long checkout can be cut off from its
  purchase. Local times that cross a change of the clocks can split a visit too.
- **Clicks count as views if every view's type is blank,** unless there's a purchase among the types
  or you choose their column.
- **A stand-in such as `0` or `anonymous` is taken for one visitor,** and joins strangers' visits.
- **A wrong column shows only in the dialog.** The guess can take a row's number for the visitor, or
  miss the type if its column is called `name` or a title is above the header. It doesn't see
  `shop.example/cart` as an address. Correcting one field also freezes the other guesses, for
  later exports with that header.
- **Some cells are misread.** `2026120309` is taken for Unix time, day-first dates are missed if the
  first 50 lines have none, `;jsessionid=…` stays in an address, and a quoted line break loses its
  event.
- **With no header, pages with bars or semicolons can have every line refused,** and an unquoted
  comma cuts a page short with no warning. Add a header.
- **Ties can be put in the wrong order.** One line out of place stops a newest-first log from being
  reversed. Where exports overlap as A, B, A, B at one time, all four stay, so an earlier purchase
  event can be credited. The notice about order can also appear where the order decides nothing, as
  when the purchase is an earlier step.
- **A second paste is glued to the first,** since the dialog keeps its text. Clear it first, or a
  line of each can be spoiled.
- **A large paste can cost a later file its place in storage,** and the warning about storage is
  brief. With the largest files it can be gone before you see it.
- **A second reload drops the "sample again" notice,** though the sample still shows.
- **"New sample", or trying a group, can cost you the trail,** and Undo doesn't bring it back.
- **Different things can read alike.** Outside the headline a range can be "20% to 20%", and on a
  phone, long addresses are cut short.
- **Large files are slow.** A 50 MB file takes about seven seconds to load, or 17 if it has over a
  million different pages, and a step takes one or two. Visits with tens of thousands of purchases
  can freeze the page for minutes.

## The code

    stet test       # runs the tests, a few of which need Chromium
    stet prove      # proves the claims
    stet release    # writes the site to site/dist

In `site/src`, `rules/` has the counting, `input/` reads events and makes the sample, `state/` has
the vars, and `views/` draws them. The first two have no vars or views. Start with `is_route` in
route.stet and `is_purchase` in purchases.stet, which define what's counted. Each claim is beside
its function, or in a file whose name ends in promises.stet. The plain model of the page is in
model.tests, and the tests' helpers are in views/helpers.tests and rules/helpers.tests.

It uses Stet's look, icons, data table, sortable list, undo, uploads, dialog, tabs, combobox,
toasts, tooltips and shortcuts. It leaves three parts that might seem to fit.

- The trail doesn't use `extra/sortable`, because it's grown from what visits did, and isn't
  rearranged.
- Nor does it use `extra/tree_view`, because a trail grows from both ends and a tree from one.
- The pasted events don't use `extra/code_view`'s field, because they aren't code, and it takes over
  the Tab key.
