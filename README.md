# Where Visitors Go Next

A web page for following visitors through a site. You grow a trail page by page, and it counts only
the visits that followed the whole of it, and how many of those later bought. It runs in the
browser, and your events never leave it.

It's written in Stet, whose pages are experimental. It has only been tried in Chromium.

    stet run --watch    # serves it, and needs Node 22.15 or later
    stet test           # runs the tests, a few of which need Chromium
    stet prove          # proves the claims
    stet release        # writes the site to site/dist

## Using it

It opens on a sample shop, at its shipping page. To see why whole trails matter, add `/cart` before
it, undo that, and add `/product`.

- **Grow the trail** by picking a page on either side, or start another from any page. "Right after"
  allows no pages between two steps, and "any time after" allows any number. You can switch each
  link later, remove any step, and undo.
- **Pin** trails to compare them on one scale, and download the comparison.
- **Group** pages such as `/products/*`, to treat many as one.
- **Merge repeated views,** so that a reload, or several products in a row, doesn't split a trail.
- **Check** the trail's figures against the list of its visits, in which each step is marked.
- **Use your own events** by pasting them, or opening a file of up to 50 MB. Each line needs a
  visitor, a time and a page, between commas, tabs or semicolons, as in
  `a1,2026-12-03 09:00,/cart`. Before anything is loaded, you see which columns were found, and
  how many lines will be left out and why. Then check which pages mark a purchase, since that's a
  guess.

## Where the brief was silent

- A visit ends after a pause of more than 30 minutes, unless you choose another length.
- A purchase is a visit's first view of one of the pages that you choose, by name or by pattern.
  Its later views of that real page are ordinary views, as when someone goes back to a receipt. So a
  second order through the same address in one visit is missed, and a receipt that's reopened on a
  later visit counts again.
- If the events have a column for their type, each purchase becomes a view of the page `purchase`,
  which counts every time, as does any real page with just that name. Types are compared without
  their case, spaces or underscores, and any that's not listed here is left out.
  - Page views: `page_view`, `$pageview`, `page_viewed`, `screen_view`, `page`, `view` or a blank.
  - Purchases: `purchase`, `purchased`, `buy`, `order`, `order_completed`, `checkout_completed` or
    `transaction`.
- The purchase pages are guessed afresh for each set of events: the page `purchase` if there is one,
  or else pages with a name like "order-confirmed" or "thank-you", or else none. Once you change
  them, your choice holds for any events that have all its pages and a match for each of its
  patterns. Choosing none only holds until other events are loaded. Loading the same ones again
  keeps it.
- New events keep the trail if they have all its pages, and hide any pin whose pages they don't all
  have. They have a group if they have one of its pages.
- "Later bought" means in the same visit, once the trail has first been completed. A purchase that
  is itself the trail's last step counts, since it wasn't made before.
- "Bought on a later visit" counts each of the trail's visits that had no purchase at all, if its
  visitor bought on any visit that began later. Those are shown apart, and never credited.
- Removing a step from the middle lets other pages fall between its two neighbors.
- A visit that goes several ways counts once for each neighbor, so the neighbors can add up to more
  than the trail. A page that's viewed twice running, at different times, is two views, unless
  repeated views are merged.
- Fewer than 30 visits is a small sample. A rate's likely range is its 95% Wilson interval, and it's
  only called higher or lower if the rate for all visits is outside that. It treats visits as
  independent, even if they have the same visitor.
- A rate, or an end of its range, is a whole percentage, with one decimal place if it's under 10%.
  Exactly none is "0%", and a few or nearly all are "<0.1%" or ">99%", and never none or all.
- In the headline, the range's ends read differently, and so do the two rates if it says "lower" or
  "higher". "10.0%" reads the same as "10%". Where they wouldn't, all four figures get as many
  decimal places as it takes, except that none stays "0%". So the headline can say 19.6% where the
  step says 20%.
- Times can be ISO 8601, Unix or a spreadsheet's, and are kept to the microsecond. One with no zone
  is taken as UTC.
- Events with the same time keep their order, which is reversed first if the log is newest first.
  That means that its times fall somewhere and never rise, either through the whole log or from one
  of a visitor's events to their next.
- The loaded events, the pause, the switch for merging, the purchase pages, the groups, the trail
  and the pins outlast a reload, and go when the tab is closed. The page says so if the browser
  won't keep something. Events beyond its limit of about 5 MB can be explored, but after a reload
  you have to load them again to carry on. The notice that says so goes once any events are loaded.
- Your corrections to the columns and to both boxes outlast a reload, even if the events don't. They
  apply to events with the same first line. Only the latest are kept, along with those that the
  loaded events were read by. If a reload loses the events, it also drops any correction that was
  made since they were loaded, so that they're read the same way again.

## Groups and patterns

- **A pattern** begins with `/`, and at least one of the parts between its slashes is `*` or `**`.
  `*` matches one part that isn't empty. `**` can only be last, and matches all the rest, which
  mustn't be empty. Any other part matches exactly, including its case, against pages as they were
  read. So `/products/h*` is refused, and in `/h*/*` the `h*` is just those two characters. Spaces
  round what you type are dropped.
- **A page belongs to the first group that matches it.** A group is named by its pattern, and a new
  one goes last. Groups outlast new events, and stay listed even with no pages.
- **A group replaces its pages** as a start, a step and a neighbor, unless it has none. Searching
  for one of them finds the group. Repeats, purchases and the list of visits go by the real page, so
  two products running are two views unless they're merged, and a group can hold both purchases and
  other views.
- **Up to five groups are suggested.** Each is an ungrouped page with one part, other than its
  first, turned into `*`, and matches at least five ungrouped pages. The most come first, and ties
  go alphabetically.
- **When the groups change,** a step whose page is now in a group becomes that group. If a step's
  group is gone or has no pages, the trail starts afresh, from the page that new events would start
  from, or its group. You're told of either, and Undo's history is cleared.
- **Pins are never rewritten.** One is hidden while any of its steps isn't on offer. The page counts
  those that are hidden only because a page of theirs is grouped, and so not one that also has a
  step which these events lack. A pin goes by its steps' names, so it can't tell the group `/a/*`
  from a page whose address really is `/a/*`.
- **In the purchase field, a pattern means every page that it matches,** whatever the groups.
  Choosing it replaces the listed pages that it matches, and those are no longer offered. One that
  matches no page can't be chosen, since the whole choice would then give way to the guess. The
  field shows its patterns and its four busiest pages, and its total opens the list of them all.

## Merging repeated views

- **A run** is two or more views in a row, within one visit, under one name: the same page, or pages
  of the same group. With "Merge repeated views" on, a run is one view, and its first view stands
  for it. So no page or group comes right after itself. Coming back after some other page is a new
  view. Visits are divided before any merging.
- **A purchase inside a run still counts,** though the run's later views are otherwise passed over.
  With the group `/checkouts/**`, a visit that goes from `/checkouts/1/pay` to
  `/checkouts/1/thank_you` has still bought, or else a group would change how many visits did. A
  step is taken at its run's first view, so such a purchase is credited if its run is the trail's
  last step or comes after it. The notice about order goes by that first view, and by the purchase's
  own time.
- **The headline, the steps, the neighbors, the pins and their download follow the switch.** The
  numbers of events and visits at the top, each page's and group's numbers, and the rate for all
  visits don't change.
- **In the list of visits, a run is its first real page and how many more views it stands for,** as
  in "/products/hat +2". It's marked as a purchase if any of its views is one. Where a long visit is
  folded up, a run is one view.
- **Flipping the switch leaves the trail, the pins and Undo's history alone,** even if the trail
  then has no visits. It starts off, as it does in work that was saved before there was a switch,
  and it outlasts new events.

## Untidy exports

The events can't always settle what happened, so each of these rules has a limit.

- **A line with no visitor is left out.** That includes one whose visitor is just `null`,
  `undefined`, `none`, `n/a`, `(not set)`, `-` or `\N`, in any case of letters. Any other stand-in,
  such as `0` or `anonymous`, is taken for one visitor, and joins strangers' visits.
- **An address needn't begin with `https://` to lose its site's name and its ?query,** if that box
  is ticked. It's enough that it has a slash, and that what's before the first one has a dot, and
  only letters of any alphabet, digits, dots, hyphens and perhaps a port. So `index.php/cart` and
  `v1.2/cart` both become `/cart` too, while `localhost/cart`, `shop.example` and
  `shop.example?from=mail` stay as they are. The guess at the page's column doesn't take such a cell
  for an address.
- **A repeat is left out.** With a visitor's events in order, that's one with the same page, after
  any tidying, and exactly the same time as the one just before it. So a real reload goes too, if
  times go only to the minute. And where exports overlap on different pages with the same time, as
  in A, B, A, B, all four views stay. Whether a log is newest first is settled with its repeats
  still in, so two such exports that overlap end to end aren't reversed.
- **A notice by the headline counts the visits in which only the lines' order decides "later
  bought".** Those are the ones whose last purchase has exactly the same time as the view that first
  completed the trail, unless they're credited with a purchase whose page is the last step, or is in
  its group. The figures still go by that order. It doesn't cover ties among the trail's own steps,
  or the figures of neighbors and pins.
- **Each reason for leaving lines out is listed once,** with its number of lines and its first line.
  The commonest comes first, and ties go by first line. Each unknown type of event is a reason, and
  all unreadable or blank times are one. After 50 reasons the rest are one total, in which a rare
  type of purchase could still hide. A line with several faults counts for the first of its quotes,
  visitor, time, type and page. A line with nothing in any cell is passed over, and only counts
  toward the lines' numbers.
- **With no header, the event's type is the first column that has a cell reading `page_view` or
  `pageview`,** in any case of letters, and that's never guessed to be the visitor. You can correct
  it. If page views go by another word you have to, or else clicks and purchases are page views.
- **In the guess at purchase pages, "thanks" counts only where no letter comes right after it.** The
  guess still goes by name alone, so it passes over `/thanksgiving-sale`, but also `/ThanksPage`,
  and it takes `/thanks-for-subscribing`.
- **You're warned of lines with more cells than the header,** as an unquoted comma leaves them.
  They're still read, with their later columns shifted. Empty cells at the end of a line, or of the
  header, don't count. So there's no warning if the cell that's pushed out is empty, or if there's
  no header.

If each order has its own confirmation page, choose a pattern for them. If you list them one by one,
a later export's new orders aren't added to your choice, and the page doesn't warn of that.

## The rules, and how they're checked

These are proved for all inputs, for calls that return. The files are in `site/src/rules`, unless
another folder is named. Wherever they speak of a trail's page or a neighbor, that can be a group,
and a view can be a merged run, whose step is taken at its first view.

The counts are proved for the events as they were read, and for the purchase pages that are shown.
Reading the text and guessing those pages are only tested, and a mistake in either gives wrong
figures. Where a visitor's events have the same time, "before" and "after" go by the order of their
lines, which may not be the order in which they happened.

- **A visit counts if and only if it contains the entire trail in order, and it counts once.** The
  definition is `is_route` in route.stet, and the count is in tally.stet.
- **Adding a step never raises the count** of visits, or of those that later bought, at either end
  and with either kind of link. Removing a step, or letting pages fall between two, never lowers
  either (promises.stet). Each edit changes just what it should (trail.stet).
- **Purchases made before the trail was completed are never credited to it.** A visit is credited if
  and only if it has a purchase at or after the trail's last step (tally.stet). It saw every page of
  the trail at or before that purchase's time. Unless its page is `purchase`, that page hadn't been
  seen before the trail was completed (promises.stet). The definition of a purchase is `is_purchase`
  in purchases.stet.
- **The headline's counts are the trail's.** Its three outcomes, and "bought on a later visit", each
  count just the visits that they should (finding.stet).
- **The notice about order counts just the visits whose last purchase has the same time as the view
  that first completed the trail,** unless they're credited with a purchase whose page is the last
  step, or is in its group. Any other credited visit has such a purchase, or one with a later time
  (finding.stet). That another order would change the answer is only tested, for credited visits and
  for trails of one step. Otherwise it may not, as when the purchase is itself an earlier step.
- **The headline's range has ends that read differently, and so do its rates if it calls one lower
  or higher** (rates.stet). That's checked on every call, by adding decimal places until it's so.
  That the figures are rounded rightly, and that enough places are always found, is only tested.
- **Each step's figures are those of the trail as far as that step.** They never rise down the
  trail, and the last step's are the headline's (steps.stet).
- **A neighbor's figures are those of the whole longer trail.** A page is a neighbor if and only if
  some visit went that way, and they're listed once each, busiest first. "Visit began here" and
  "Visit ended here" count the visits that began or ended with the trail every time that they
  followed it, which are just those that count for no neighbor on that side (neighbors.stet).
- **The list of visits agrees with the counts.** It has each visit that followed the trail once,
  under the outcome that it's counted for (followers.stet). A purchase is marked "not credited" if
  and only if the trail wasn't yet complete, and the steps are numbered where they were first taken.
  A run has its first page, the right number of further views, and the mark of any purchase in it.
  Folding up a long visit hides no step or purchase (story.stet).
- **Every event is in exactly one visit.** A visit has one visitor and is in time order, and a
  visitor's events are split at every long pause and nowhere else (visits.stet).
- **Events with the same time keep their order** when they're divided into visits (visits.stet).
  Before that, the rows that can be read keep theirs, or are reversed if and only if the log is
  newest first. One line out of place can be enough for a log not to count as newest first. The
  events and the lines left out add up to the rows below any header (input/event_log.stet).
- **Of the rows that can be read, just the repeats are left out.** Each visitor still has each of
  their pages at each of its times, and whoever went straight from one page to a different one still
  does (input/repeats.stet). That this loses no visit is only tested.
- **Each line that's left out is counted under exactly one reason.** The reasons have the right
  counts, first lines and order, and add up to those lines along with the total for the rest
  (input/reasons.stet). Which faults are the same reason is only tested.
- **The column that's guessed to be the event's type is never also guessed to be the visitor**
  (input/format.stet).
- **Your choice of purchase pages is used whenever the events have all its pages and a match for
  each of its patterns,** and the guess is used otherwise. Neither has a page that the events lack.
  Choosing a pattern replaces just the listed pages that it matches. Every page that was seen is
  listed once, with its visits (pages.stet).
- **Just the patterns described above are taken, and each matches just the pages described**
  (patterns.stet). Splitting a pattern or a page at its slashes is only tested.
- **Every view counts under exactly one name:** its first matching group, or else its own page. A
  group lists just the pages that count under it, and no group is there twice (groups.stet). Its
  number of visits is only tested.
- **Groups never change the events, the visits, or how many of those bought.** A trail whose pages
  are all ungrouped keeps its counts, and each of its visits keeps its outcome
  (group_promises.stet), which it also does with views merged (merge_promises.stet). That groups
  leave the purchase pages alone is only tested.
- **When the groups change, each step that's a page takes its group's name, and the links stay.**
  The trail is given up if and only if a step's group is gone or isn't on offer (groups.stet).
- **Merging makes one view of each run, and keeps every event** (visits.stet). So no visit follows a
  trail in which a page or a group comes right after itself (merge_promises.stet).
- **Merging loses no visit or credited purchase,** unless the trail has the same step twice running.
  Nor does it credit a purchase unless the visit had seen every step, in order, by then. A trail of
  one step keeps each visit's outcome (merge_promises.stet).

Whatever the page puts in the browser's storage is for its tab alone (`site/src/app.stet`). That's
proved on Stet's experimental model of pages. The compiler also refuses code that sends a request,
navigates, or draws a link or a picture with an address (`package.stet`). That doesn't cover style
sheets or index.html.

The proofs stop at those functions, and don't say that a call never panics. The rest is only tested:

- What the page passes to the rules, and all that it draws or saves. `site/src/model.tests` pastes
  generated events, edits the trail, the groups and the definitions at random, and compares the
  counts with a plain model after each action. Other page tests read the figures, lists and ribbons
  back, and compare them with shops that were counted by hand.
- That the page merges views just when the switch is on, and that flipping it leaves the trail, the
  pins and Undo alone. `site/src/merging.tests` also flips it by the keys and by touch.
- The suggested groups, which are compared with a plain model. Searching, which pins the groups
  hide, and moving a group by the keys or by touch are in `site/src/grouping.tests`.
- Reading text: its rows, header and columns, and each row's visitor, time, type and page. That
  includes tidying addresses, the stand-ins for a visitor, the number and fault that are given for
  each line left out, and the warning about extra cells. `site/src/untidy.tests` pastes such exports
  into the page.
- Which purchase pages and which starting page are guessed, what new events do to the trail and the
  pins, and what a reload keeps. `site/src/carrying_on.tests` makes corrections and other choices at
  random, and expects the same page from the same events after a reload.
- That a very long visit is quick to count.
- The order of neighbors that are equally busy, and which other views of a long visit are folded up.
- Rates, likely ranges, "higher" and "lower", and the small sample marks.

A saved trail's shape is checked at run time, when it's read back.

These were only checked by hand, in Chromium. Cells that are pasted along with a picture, as a
spreadsheet's are, go into the field as text. And with 200,000 events, loading took about half a
second and a step a tenth of one, even with half of them in one crawler's visit. With a 50 MB file
of two million events and 227,000 pages, reading and loading took about six seconds. With twenty
groups, changing one took two or three, and a step one or two. The more pages, the slower: with 1.3
million, loading took about 17 seconds, and changing a group three to ten. With 50 MB, flipping the
switch for merging took under two seconds, whether the events made 7 visits or two million. But the
list of visits draws every purchase. With ten visits of 43,000 purchases each, loading took about
two minutes, a step over three, and a flip 11 seconds. That takes purchase events, or a page for
each order.

## The code

In `site/src`, `rules/` has the counting, `input/` reads events and makes the sample, `state/` has
the vars, and `views/` draws them. The first two have no vars or views.

It uses Stet's look, icons, data table, sortable list, undo, uploads, dialog, tabs, combobox, toasts,
tooltips and shortcuts. It leaves three parts that might seem to fit:

- `extra/sortable` for the trail, because that's grown from what visits did, and isn't rearranged.
- `extra/tree_view`, because a trail grows from both ends and a tree from one.
- `extra/code_view`'s field, because pasted events aren't code, and it takes over the Tab key.
