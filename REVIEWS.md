# Reviews

## 2027-01-09, at f89545b

I read the code and its claims, and used the built page in Chromium. Its steps and neighbors agreed
with a brute-force count of my own after each of 264 random actions, with ties, newest-first logs,
groups, merging and reloads. I also tried some 30 odd exports, double clicks, replacing events and
getting them back, the download, storage, the keys, a phone's width and two 50 MB files. I found no
fault in the counting itself.

### Bugs, worst first

Each begins on a fresh page.

1. **An address without `https://` keeps its query, so visits go uncounted, with no warning.** Paste
   this, and leave "Ignore the site's name and the ?query in addresses" ticked.

       visitor,time,page
       a,2026-12-03 09:00,shop.example/shipping?utm_source=mail
       a,2026-12-03 09:01,shop.example/thanks
       b,2026-12-03 09:00,shop.example/shipping

   The box promises "2 visits saw /shipping. 50% later bought", which is what you get with
   `https://` in front. The page says "1 visit saw shop.example/shipping. 0% later bought."

2. **Viewing a screen called `purchase` counts as buying, though its type says it's a view.**

       visitor,time,screen,event
       a,2026-12-03 09:00,shipping,screen_view
       a,2026-12-03 09:01,purchase,screen_view
       b,2026-12-03 09:00,shipping,screen_view
       b,2026-12-03 09:01,receipt,order_completed

   Only b has a purchase event, so 50% later bought. The page says 100%, with no warning. It lists
   both visits as "shipping, purchase", so no choice of purchase pages can tell them apart.

3. **A small file is lost on a reload if something large was pasted earlier.** Paste and load 3 MB
   of events, then open and load a different 3 MB file, and reload. README.md says that events of up
   to about 5 MB outlast a reload, and in a new tab that file does. Here the page says that the
   browser has no room, and the reload brings back the sample. After a 5.6 MB paste, even a file of
   two events is lost.

4. **The headline contradicts itself at a real shop's rates.** Load 60,000 visits, of which 20,000
   saw /shipping. Let 340 of those later buy, and 1,100 of the rest. That's 1.7% against 2.4%, and a
   reader has to be able to see the difference. The page says "2% later bought. That's lower than
   the 2% of all visits that bought. Allowing for chance, the rate is likely 2% to 2%."

5. **With a group, the notice about order appears where the order decides nothing.** Give one
   visitor /checkouts/1/pay and then /checkouts/1/thank_you, both at `2026-12-03 09:00`. Add the
   group `/checkouts/**`, and start from it. The visit later bought with its lines in either order,
   so there should be no notice. The page says "In 1 visit, only the order of the lines decides
   whether they later bought", with merging on or off.

### For the owner to decide

README.md names these gaps. I tried each, and each can hurt.

- **Visits with very many purchases freeze the page for minutes.** Ten monitors that each go through
  /cart, /shipping and /thanks every minute for 30 days make a 36 MB file. Loading it took 111 s and
  a flip of the switch 11 s, and I gave up on a step after 200 s. With one monitor among 10,000
  other visits (4.8 MB), loading and a step each took 10 or 11 s.
- **A choice of purchase pages gives way to the guess, with no notice.** Choose /done and
  /paypal-done, then load a week with no /paypal-done. /thanks-for-subscribing became the purchase,
  and the rate was 25% for a true 75%. The guess also takes /purchase-policy over /thank-you.
- **An edited list of per-order pages misses new orders.** After I added one page to the guess, a
  longer export showed 50% for a true 100%.
- **One later line stops a newest-first log from being reversed.** Take one visitor's lines
  /shipping 09:05, /thanks 09:05 and /cart 09:00. The purchase comes before /shipping, and isn't
  credited. Append one line of theirs from the next day, and it is. The notice shows on /shipping,
  but on /cart the neighbor changes from /thanks to /shipping without one.
- **Overlapping exports can credit an earlier purchase.** /thanks and then /shipping in the same
  minute, pasted twice, count as "later bought". The notice about order does show.
- **A visitor called `anonymous` joins strangers,** so one's purchase is credited to another's
  trail.
- **Local times across a change of the clocks** split a visit. One that went from 01:58 to 01:02
  lost its purchase.
- **"New sample" discards your trail,** with no notice or Undo. Loading your events again doesn't
  bring it back.

It doesn't name these, though an owner might accept them.

- **Correcting one field freezes the other guesses** for later exports with the same header. After
  I chose the visitor's column for `12/12/2026`, the next export's `13/12/2026` was left out as
  unreadable. After one whose event types were all blank, the next one's purchases were page views.
  A new tab reads those dates and types rightly.
- **Some wrong guesses show only in the preview.** Under `id,visit_id,time,page` the row's number is
  the visitor. A type column headed `name` is ignored. A date and hour such as `2026120309` is read
  as Unix time, in 2034, so views a week apart were one visit.
- **On a phone, neighbors with long addresses look the same.** Two products both read
  "/collections/womens-…", and with six neighbors or fewer there's no "See all pages".

## 2027-01-09, second review, at d676257

I looked where the first review didn't, using the built page in Chromium: what happens after events
that are too large to keep, how long the notices stay, a second paste, the guess at the separator,
and sparse columns of types. The first review's findings aren't repeated here.

I found nothing wrong with extreme dates and long numeric ids, names such as `__proto__` or HTML,
paging and sorting 27 pins, two pins that read alike, double clicks on the buttons that remove
things, Ctrl+Z in the import dialog, addresses 1,000 parts deep, pasted JSON, searching and sorting
in a 49 MB file, or widths of 320, 800 and 1,024 pixels. I didn't check the counting again.

### Bugs, worst first

Each begins on a fresh page.

1. **"Load the same events to carry on" gives other figures, and can lose the trail.** Open a 6.6 MB
   file whose pages are `/index.php?route=cart`, `/index.php?route=shipping` and so on. Untick
   "Ignore the site's name and the ?query in addresses", load it, and make the trail from the cart
   to shipping. Mine had 2,765 visits, and 27% later bought. Reload, and open and load the same file,
   as the notice asks. It and README.md promise that you carry on, so the trail and its figures
   should be back. But the box is ticked again, and nothing points that out. The trail is gone, and
   the page says "28,870 visits saw /index.php. 0% later bought." A corrected column is forgotten
   too. Under `id,visit_id,time,page`, with `visit_id` chosen as the visitor, 35,606 visits became
   160,003, and a trail of 3,446 visits had none.

2. **Clicks count as page views if the views' types are blank,** with no warning.

       visitor,time,page,event_type
       a,2026-12-03 09:00,/shipping,
       a,2026-12-03 09:01,/shipping,click
       a,2026-12-03 09:02,/thanks,

   README.md says that a blank is a page view, and that a type it doesn't list is left out. So there
   are 2 events, and only /thanks comes right after /shipping. The page sets "Event type" to None,
   reads 3 events, and also offers /shipping right before and right after itself. With `page_view`
   in the last line's blank, it's right.

3. **The warning that a reload will lose the events is gone before it can be read,** for the largest
   files. Open and load a 49 MB file of 1.7 million events and 234,000 pages. README.md says that
   the page tells you if the browser won't keep something. In four tries, "The browser has no room
   to keep these events" showed for 0.1, 0.5, 0.8 and 1.9 seconds. With 769,000 pages it showed for
   one frame, in both tries, and no other warning stayed. With a 6.6 MB file it shows for nearly 5
   seconds.

4. **The page says that your own events are the sample.** Load a 6.6 MB file, reload, and load it
   again. The notice "route.csv couldn't be kept, so this is the sample again. Load the same events
   to carry on" is now false, and should go. It stays, beside the file's own figures.

5. **Lines in the documented form are all refused if their pages have bars or semicolons,** and
   there's no header.

       a1,2026-12-03 09:00,Hat | Products | Shop
       a1,2026-12-03 09:02,Shipping | Shop
       b2,2026-12-03 09:00,Cart | Shop

   Each has a visitor, a time and a page between commas, so that's 3 events in 2 visits. The page
   says "No page events yet", and "2 lines with an unreadable time, such as “Shop”". No field sets
   the separator. Pages such as `/shipping;jsessionid=AB` go the same way. Titles like these are
   read rightly under a header, but nothing suggests adding one.

### For the owner to decide

These follow from README.md's rules, or are gaps that it names. I tried each, and each can hurt.

- **The Back button credits an earlier purchase to the trail.** A shopper sees /orders/1001/thanks,
  then /shipping, then /orders/1001/thanks again, a minute apart. That's one order, made before
  /shipping, and the page says "100% later bought", with no notice. README.md makes every such view
  a purchase, but SPEC.md rules out crediting an earlier one, and this is the very question that the
  specialist asks.
- **Events that are left out don't keep a visit going.** Take a `page_view` of /shipping at 09:00,
  `add_to_cart` at 09:15, `begin_checkout` at 09:25 and `purchase` at 09:35. The shopper never
  paused for more than 15 minutes, but it's two visits, and 0% later bought.
- **The guess takes /order/confirm over /order/complete,** though that's often the page before
  paying. The rate was 100% for a true 50%.
- **Trying a group can cost the trail.** Make /sale, /products/hat, /cart, add `/products/*`, and
  remove it again. The trail starts afresh at /shipping, and Undo doesn't bring it back.
- **With no header, an unquoted comma joins pages.** `/hats,caps`, `/hats,gloves` and `/hats` were 3
  visits to /hats, with no warning.

README.md doesn't name these, though an owner might accept them.

- **A second paste is glued to the first.** The dialog reopens with the old text, and the cursor at
  its end. If that has no closing line break, pasting next week's lines spoils one line of each. Two
  visits that both went from /shipping to /thanks became "1 visit saw /shipping. 0% later bought."
  There's a warning only if there's a header, and it blames a comma.
- **A title above the header hides the columns' names.** Under `# Page events`, the column `event`,
  with `view` and `purchase`, was ignored, and the purchase became a view of /checkout.
- **A quoted cell with a line break loses its event,** though that's valid CSV, and even in a column
  that isn't used. It's reported as "a quote out of place".
- **Day-first dates that begin after the first 50 lines can't be corrected,** as when two exports
  are joined. After 50 ISO dates, `03/12/2026` was read as March 12, and the box for day-first dates
  wasn't offered. A visit across midnight lost its purchase.
- **`;jsessionid=…` stays in an address,** so each session has its own /shipping.
